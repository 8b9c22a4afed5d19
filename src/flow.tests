import random
import ./tests/helpers/plain_flow { plain_denominator }

fn denominators(words: [Word]) -> List<Int> { divide(words).map(share => share.denominator) }

expect denominators([]).is_empty()
expect denominators(["cat"]) == [1]
expect denominators(["car", "cat", "dog"]) == [4, 4, 2]
expect denominators(["dog", "cat", "cow", "car", "cab"]) == [2, 12, 4, 12, 12]

test "a word that ends is a branch of the fork" {
  expect denominators(["car", "cart"]) == [2, 2]
  expect denominators(["car", "card", "cart"]) == [3, 3, 3]
  expect denominators(["pea", "pear", "pearl"]) == [2, 4, 4]
}

test "channels that have parted never meet again" {
  expect denominators(["bar", "bat", "cat"]) == [4, 4, 2]
}

test "shares match a plain model" (seed: u32) {
  var rng = random.new(seed)
  words = rng.sample(lexicon.starting_with(each("", "s", "sta")), 1 + rng.below(20))
  expect denominators(words) == words.map(word => plain_denominator(words, word))
}

test "a share is written as a fraction" {
  expect divide(["cat"]).map(share => "{share}") == ["all"]
  expect divide(["cat", "dog"]).map(share => "{share}") == ["1/2", "1/2"]
}
