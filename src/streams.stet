// The numbers that `random.stream` gives, for a row of streams at once. The algorithm is
// xoshiro256**, seeded by SplitMix64.
import ./rows { Row, RowIndex, row_of, row_size }

pub type Streams {
  a: Row = [0; row_size],
  b: Row = [0; row_size],
  c: Row = [0; row_size],
  d: Row = [0; row_size],
}

const golden_gamma: u64 = 0x9e37_79b9_7f4a_7c15

pub fn Streams.new() -> Streams { Streams {} }

// Starts the chosen streams afresh. A stream's state is the four SplitMix64 numbers that follow
// those of the stream before it.
pub inline fn Streams.restart(edit self, seed: u64, numbers: Row, is_chosen: fn(RowIndex) -> Bool) {
  base = row_of(k => seed +% numbers[k] *% (4 *% golden_gamma))
  @replace_where(is_chosen, Streams {
    a: mixed(base, 1),
    b: mixed(base, 2),
    c: mixed(base, 3),
    d: mixed(base, 4),
  })
}

// Starts the streams that have these numbers, from `first` up.
pub simd fn start_in_order(edit rows: [Streams], seed: u64, first: u64) {
  for i, edit row in rows {
    row.restart(seed, row_of(k => first +% u64(i * row_size) +% u64(k)), _ => true)
  }
}

inline fn mixed(base: Row, count: u64) -> Row {
  counter = row_of(k => base[k] +% count *% golden_gamma)
  once = row_of(k => (counter[k] ^ (counter[k] >> 30)) *% 0xbf58_476d_1ce4_e5b9)
  twice = row_of(k => (once[k] ^ (once[k] >> 27)) *% 0x94d0_49bb_1331_11eb)
  row_of(k => twice[k] ^ (twice[k] >> 31))
}

pub inline fn Streams.replace_where(edit self, is_chosen: fn(RowIndex) -> Bool, other: Streams) {
  for k in 0..row_size {
    @a[k] = if is_chosen(k) { other.a[k] } else { @a[k] }
    @b[k] = if is_chosen(k) { other.b[k] } else { @b[k] }
    @c[k] = if is_chosen(k) { other.c[k] } else { @c[k] }
    @d[k] = if is_chosen(k) { other.d[k] } else { @d[k] }
  }
}

pub inline fn Streams.next(edit self) -> Row {
  numbers = row_of(k => (@b[k] *% 5).rotate_left(7) *% 9)
  self = Streams {
    a: row_of(k => @a[k] ^ @d[k] ^ @b[k]),
    b: row_of(k => @b[k] ^ @c[k] ^ @a[k]),
    c: row_of(k => @c[k] ^ @a[k] ^ (@b[k] <<% 17)),
    d: row_of(k => (@d[k] ^ @b[k]).rotate_left(45)),
  }

  numbers
}

// Returns what `Rng.below(1 << count)` would.
pub inline fn Streams.bits(edit self, count: Size) -> Row {
  require 1 <= count <= 64
  claim every k in 0..row_size { result[k] < 1 << count }

  numbers = @next()
  row_of(k => numbers[k] >> (64 - count))
}

pub inline fn Streams.copy_one(edit self, to: RowIndex, other: Streams, from: RowIndex) {
  @a[to] = other.a[from]
  @b[to] = other.b[from]
  @c[to] = other.c[from]
  @d[to] = other.d[from]
}
