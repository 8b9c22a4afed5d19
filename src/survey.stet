// Invents coasts, by growing an answer one branch at a time.
import random { Rng }
import ./coast { Coast }
import ./flow
import ./lexicon { Word }

// Nine channels fit on a terminal of 24 rows without scrolling.
pub const max_villages = 9

pub type VillageCount = Int where 2 <= it <= max_villages

const drafts_per_coast = 12
const finest_pleasant_share = 60

const moods = ["Misty", "Broken", "Silver", "Tangled", "Quiet", "Windy", "Amber", "Far", "Sunken"]
const places = ["Flats", "Shoals", "Sound", "Marshes", "Reach", "Bight", "Sands", "Lagoon"]

// The same seed always gives the same coast. So this module only draws with `below` and `sample`,
// whose results are promised to stay the same in later releases of Stet.
pub fn discover(seed: Int, village_count: VillageCount) -> Coast {
  var rng = random.new(seed)
  drafts = List.filled_by(drafts_per_coast, _ => grow(edit rng, village_count))
  words = drafts.max_by(draft => interest(draft)) else panic("there's always a draft")
  old_words = rng.sample(words, village_count / 2)
  title = "The {moods[rng.below(moods.size)]} {places[rng.below(places.size)]}"
  Coast(title, "These are uncharted waters. Start from the old channels.", words, old_words)
}

fn grow(edit rng: Rng, size: VillageCount) -> List<Word> {
  var words = rng.sample(lexicon.listed, 1)
  while words.size < size {
    parent = words[rng.below(words.size)]
    fork = parent.first_bytes(rng.below(lexicon.max_letters))
    branches = new_branches(words, fork)
    choices = branches.sum(branch => branch.size)
    if choices > 0 { words.push(word_at(branches, rng.below(choices))) }
  }

  words
}

// Returns the listed words that leave all of `words` just after the letters of `fork`. They aren't
// copied or scanned, since resuming a voyage makes all of its coasts.
fn new_branches(words: [Word], fork: Str) -> List<[Word]> {
  taken = words.filter(word => word.starts_with(fork)).map(word => word.get(fork.size))
  lexicon.branches(fork).filter(branch => not taken.has(branch[0].get(fork.size)))
}

// Counts through the branches as if they were one list.
fn word_at(branches: [[Word]], position: Int) -> Word {
  var left = position
  for branch in branches {
    if left < branch.size { return branch[left] }
    left -= branch.size
  }

  panic("the position is past the last branch")
}

// A good puzzle has many different shares, and none that's a mere trickle.
fn interest(words: [Word]) -> (Bool, Int) {
  denominators = flow.divide(words).map(share => share.denominator)
  (denominators.all(parts => parts <= finest_pleasant_share), Set.of(denominators).size)
}
