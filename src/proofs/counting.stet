// Why going through a mask's words and bits finds each of its lanes once.
part of lane_masks

// Counts the lanes below `end` that are in the first words.
spec fn count_by_words(lanes: Lanes, words: Int, end: Int) -> Int {
  opaque
  if not (0 < words <= word_count) { return 0 }
  count_by_words(lanes, words - 1, end) + low_ones(lanes[words - 1], bits_below(words - 1, end))
}

// Returns how many of a word's bits are for lanes below `end`.
spec fn bits_below(word: Int, end: Int) -> Int {
  first = plane_size * (word / plane_words) + word % plane_words
  min(max(end - first + plane_words - 1, 0) / plane_words, 64)
}

spec fn low_ones(word: u64, bits: Int) -> Int {
  opaque
  if bits <= 0 { 0 } else { low_ones(word, bits - 1) + Int(has_bit(word, bits - 1)) }
}

proof fn counts_one_more_word(lanes: Lanes, word: Int) {
  require 0 <= word < word_count
  claim count_by_words(lanes, word + 1, lane_count)
    == count_by_words(lanes, word, lane_count) + lanes[word].count_ones()

  low_ones_are_counted(lanes[word], 64)
  prove lanes[word].count_ones() == range_list(0, 64).count(bit => has_bit(lanes[word], bit))
}

proof fn low_ones_are_counted(word: u64, bits: Int) {
  require 0 <= bits <= 64
  claim low_ones(word, bits) == range_list(0, bits).count(bit => has_bit(word, bit))

  if bits > 0 { low_ones_are_counted(word, bits - 1) }
}

proof fn words_hold_each_lane_once(lanes: Lanes, end: Int) {
  require 0 <= end <= lane_count
  claim count_by_words(lanes, word_count, end) == count_below(lanes, end)

  if end == 0 {} else {
    words_hold_each_lane_once(lanes, end - 1)
    counts_one_more_lane(lanes, word_count, end - 1)
  }
}

proof fn counts_one_more_lane(lanes: Lanes, words: Int, lane: Int) {
  require 0 <= words <= word_count, 0 <= lane < lane_count

  spec home = plane_words * (lane / plane_size) + lane % plane_words
  claim count_by_words(lanes, words, lane + 1)
    == count_by_words(lanes, words, lane) + Int(home < words and is_set(lanes, lane))

  if words == 0 { return }

  counts_one_more_lane(lanes, words - 1, lane)
}

proof fn clears_one_lane(after: Lanes, before: Lanes, word: Int) {
  require 0 <= word < word_count, before[word] != 0
  require every k in 0..word_count {
    after[k] == if k == word { before[k] & (before[k] - 1) } else { before[k] }
  }

  claim is_without(after, before, lane_in(word, before[word].trailing_zeros()))

  clears_one_bit(before[word])
  prove every lane in 0..lane_count {
    is_set(after, lane)
      == (is_set(before, lane) and lane != lane_in(word, before[word].trailing_zeros()))
  }
}

proof fn clears_one_bit(word: u64) {
  require word != 0
  claim word.trailing_zeros() < 64 and has_bit(word, word.trailing_zeros())
  claim every bit in 0..64 {
    has_bit(word & (word - 1), bit) == (has_bit(word, bit) and bit != word.trailing_zeros())
  }
}
