import random
import ./atlas

// Its old channel is "river", which has to get a sixth.
fn old_channel_coast() -> Attempt { Attempt(atlas.coast_at(3)) }

test "any answer wins, and one word too many spoils it" {
  var attempt = old_channel_coast()
  for word in ["red", "run", "owl"] {
    expect not attempt.is_won()
    attempt.dig(word)
  }

  expect attempt.is_won()
  attempt.dig("oak")
  expect not attempt.is_won()
  attempt.fill_in("owl")
  expect attempt.is_won()
  attempt.restart()
  expect attempt.dug.words == ["river"]
}

test "each refusal gives its reason" {
  var attempt = old_channel_coast()
  expect attempt.dig("rivers") fails :not_listed
  expect attempt.dig("river") fails :already_dug
  expect attempt.fill_in("river") fails :old_channel
  expect attempt.fill_in("cat") fails :not_dug
  expect attempt == old_channel_coast()
}

test "digging all of the hints wins" {
  var attempt = Attempt(atlas.coast_at(each(1..=30)))
  for _ in 0..10 { attempt.take_hint() }
  expect attempt.secrets().is_empty()
  for word in copy attempt.hints { attempt.dig(word) }
  expect attempt.is_won()
}

test "a hint isn't spent on a word that's dug" {
  var attempt = old_channel_coast()
  attempt.dig("rain")
  attempt.take_hint()
  expect attempt.hints == ["rock"]
}

test "a plan has the shares that digging gives, however the word goes on" (seed: u32) {
  var rng = random.new(seed), attempt = old_channel_coast()
  for word in rng.sample(lexicon.starting_with("sta"), 6) {
    plans = List.filled_by(word.size, last => attempt.plan(word.first_bytes(last + 1)))
    attempt.dig(word)
    expect plans[word.size - 1] == attempt.dug
    expect plans.all(plan => plan is none or plan?.shares == attempt.dug.shares)
  }
}

test "there's no plan for a draft that's undecided, dug or hopeless" {
  expect old_channel_coast().plan(each("", "ri", "river", "zz", "planet")) is none
}
