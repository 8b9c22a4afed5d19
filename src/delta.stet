// The channels that are dug, and the water that each carries.
import ./flow { Share }
import ./lexicon { Word }

// A channel is known by its position, which is the same in both lists.
pub type Delta { pub readonly words: List<Word>, pub readonly shares: List<Share> }
  claim flow.has_no_repeats(@words)
  claim @words.is_sorted()
  // The shares are never out of date.
  claim @shares.size == @words.size
  claim every at, word in @words { flow.receives(@words, word, @shares[at]) }

// A word that's repeated makes only one channel.
pub fn Delta.new(typed: [Word]) -> Delta {
  claim every word: Word { result.words.has(word) == typed.has(word) }

  var words = List<Word>()
  for word in typed { words.push_unique(word) }
  words.sort()
  Delta { shares: flow.divide(words), words }
}

pub fn Delta.with_channel(take self, added: Word) -> Delta {
  claim every word: Word {
    result.words.has(word) == (@words.has(word) or word == added)
  }

  Delta(@words + [added])
}

pub fn Delta.without_channel(self, removed: Str) -> Delta {
  claim every word: Word {
    result.words.has(word) == (@words.has(word) and word != removed)
  }

  Delta(@words.filter(word => word != removed))
}

pub fn Delta.find(self, spelling: Str) -> Size? { @words.find_where(word => word == spelling) }

pub fn Delta.has(self, spelling: Str) -> Bool {
  claim result == any word in @words { word == spelling }

  @words.any(word => word == spelling)
}

pub fn Delta.share_of(self, spelling: Str) -> Share? { @shares[try @find(spelling)] }

// However two deltas were dug, if they have the same words, they're the same in every way.
pub proof fn same_words_same_delta(a: Delta, b: Delta) {
  require flow.is_subset(a.words, b.words), flow.is_subset(b.words, a.words)

  claim a.words == b.words and a.shares == b.shares

  same_members_sorted(a.words, b.words, (x, y) => x < y)
}

// Over any common denominator, a delta's shares add up to the whole river.
pub proof fn no_water_is_lost(dug: Delta, whole: Size) {
  require not dug.words.is_empty(), every share in dug.shares { whole % share.denominator == 0 }

  claim dug.shares.sum(share => whole / share.denominator) == whole

  flow.divided_shares_make_the_whole(dug.words, dug.shares, whole)
}
