fn expect_plain_worlds(exercise: Exercise, seed: u64, first: Int, count: Size) {
  var generator = Generator.new(exercise, seed, first, first + count)
  var batch = Batch {}, numbers = List<Int>()
  loop {
    generator.fill(edit batch)
    if batch.size == 0 { break }
    for at in 0..min(batch.size, lane_count) {
      numbers.push(Int(batch.numbers[at]))
      expect batch.world(at) == exercise.generate(seed, Int(batch.numbers[at]))
    }

    batch.keep_overflow()
  }

  expect numbers.sorted() == List.filled_by(count, i => first + i)
}

test "it makes each of the plain generator's worlds once" {
  expect_plain_worlds(each(Exercise.all), 1, 0, each(0, 1, 511, 512, 513, 1025, 3000))
}

test "so it does for any seed, and from any world on" (
  exercise: Exercise,
  seed: u64,
  first: u32,
  count: u8,
) {
  expect_plain_worlds(exercise, seed, first, count)
}

test "and for the largest seed and numbers" {
  expect_plain_worlds(each(Exercise.all), u64.max_value(), (1 << 56) - 600, 600)
}
