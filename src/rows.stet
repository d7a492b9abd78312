// A row is a vector with a 64-bit number for each of several worlds.

// That's two AVX-512 vectors, so that the processor has one to work on while it waits for the
// other.
pub const row_size = 16

pub type Row = [u64; row_size]
pub type RowIndex = Int where 0 <= it < row_size

pub inline fn row_of(item: fn(RowIndex) -> u64) -> Row {
  var row = [u64(0); row_size]
  for k in 0..row_size { row[k] = item(k) }
  row
}

pub inline fn put_row<n>(edit column: [u64; n], at: Size, row: Row) {
  require at + row_size <= n
  claim every i in 0..n {
    column[i] == if at <= i < at + row_size { row[i - at] } else { (old column)[i] }
  }

  for k in 0..row_size { column[at + k] = row[k] }
}
