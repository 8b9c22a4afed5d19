import random

test "a new branch takes water from its neighbors, and gives it back when it's gone" {
  before = Delta(["dog", "car"])
  after = before.with_channel("cat")
  expect before.share_of("car") == Share { denominator: 2 } and before.share_of("cat") is none
  expect after.words == ["car", "cat", "dog"]
  expect after.shares.map(share => share.denominator) == [4, 4, 2]
  expect after.without_channel("cat") == before
}

expect Delta(["cat", "cat"]) == Delta(["cat"])

test "the order of digging doesn't matter" (seed: u32) {
  var rng = random.new(seed)
  var words = rng.sample(lexicon.starting_with("s"), rng.below(12))
  all_at_once = Delta(words)
  rng.shuffle(edit words)
  var one_by_one = Delta([])
  for word in words { one_by_one = one_by_one.with_channel(word) }
  expect one_by_one == all_at_once
}
