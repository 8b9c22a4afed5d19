import random

fn asking(denominator: Int, old_channel: Word? = none) -> Village {
  Village { name: "Ashby", wants: Share { denominator }, old_channel }
}

test "each village needs a channel of its own, with exactly its share" {
  coast = [asking(4), asking(2), asking(4)]
  expect water(coast, Delta([])) == [none, none, none]
  expect water(coast, Delta(["car", "dog"])) == [none, some(0), none]
  expect water(coast, Delta(["car", "cart", "cat", "dog"])) == [some(2), some(3), none]
  expect not are_satisfied(coast, Delta(["car", "cart", "cat", "dog"]))
  expect are_satisfied(coast, Delta(["car", "cat", "dog"]))
  expect are_satisfied(coast, Delta(["ant", "sea", "sun"]))
}

test "an old channel waters its own village, and no other" {
  coast = [asking(4), asking(2), asking(4, "car")]
  expect water(coast, Delta(["car", "cat", "dog"])) == [some(1), some(2), some(0)]
  expect water(coast, Delta(["car", "dig", "dog"])) == [some(1), none, none]
}

test "an old channel isn't lent out while its own village can't use it" {
  coast = [asking(2), asking(4), asking(4, "dog")]
  expect water(coast, Delta(["car", "cat", "dog"])) == [none, some(0), none]
}

// The shares are the ones that were asked for, and each old channel has its village's.
fn is_plainly_won(villages: [Village], dug: Delta) -> Bool {
  asked = villages.map(village => village.wants.denominator).sorted()
  asked == dug.shares.map(share => share.denominator).sorted()
    and villages.all(village => match village.old_channel {
      some(word) => dug.share_of(word) == village.wants
      none => true
    })
}

const few_words: List<Word> = ["car", "cart", "cat", "cow", "dig", "dog", "eel"]

test "of all the choices from a few words, just the right ones win" (seed: u32) {
  var rng = random.new(seed)
  answer = Delta(rng.sample(few_words, 1 + rng.below(few_words.size)))
  var coast = List<Village>()
  for at, word in answer.words {
    coast.push(
      asking(answer.shares[at].denominator, if rng.chance(0.3) { some(word) } else { none })
    )
  }

  rng.shuffle(edit coast)
  var choices: List<Delta> = [Delta([])]
  for word in few_words { choices += choices.map(choice => choice.with_channel(word)) }
  for choice in choices {
    expect are_satisfied(coast, choice) == is_plainly_won(coast, choice)
  }
}
