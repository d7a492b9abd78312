// Why there are just enough worlds past the end to fill a batch's gaps.
part of batch

spec fn lowest(count: Int) -> u64 {
  if 0 <= count < 64 { (u64(1) << count) - 1 } else { ~u64(0) }
}

proof fn as_many_gaps_as_last(marked: u64, count: Int) {
  require count == marked.count_ones()
  claim count == 64 or marked >> count << count == marked & ~lowest(count)
  claim (~marked & lowest(count)).count_ones() == (marked & ~lowest(count)).count_ones()

  lowest_has(count)
}

proof fn lowest_has(count: Int) {
  require 0 <= count <= 64
  claim lowest(count).count_ones() == count
  claim every word: u64 {
    count == 64 or word >> count << count == word & ~lowest(count)
  }
}

proof fn one_bit_fewer(word: u64) {
  require word != 0
  claim clear_first_set_bit(word).count_ones() == word.count_ones() - 1
}

proof fn one_gap_fewer(gaps: u64, last: u64, count: Int) {
  require 0 <= count <= 64, gaps != 0, last != 0, last & gaps == 0
  require (gaps & lowest(count)).count_ones() <= last.count_ones()
  claim has_bit(~gaps, first_set_bit(last))
  claim clear_first_set_bit(last) & clear_first_set_bit(gaps) == 0
  claim (clear_first_set_bit(gaps) & lowest(count)).count_ones()
    <= clear_first_set_bit(last).count_ones()
  claim every i in 0..64 {
    has_bit(~clear_first_set_bit(gaps), i) == (has_bit(~gaps, i) or i == first_set_bit(gaps))
  }

  one_bit_fewer(last)
  prove clear_first_set_bit(gaps) & lowest(count)
    == clear_first_set_bit(gaps & lowest(count)) by bits
}

proof fn no_gaps_left(gaps: u64, count: Int) {
  require 0 <= count <= 64, gaps == 0 or (gaps & lowest(count)).count_ones() <= 0
  claim every i in 0..count { has_bit(~gaps, i) }

  prove gaps & lowest(count) == 0
}
