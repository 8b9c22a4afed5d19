// How the river divides among a set of words.
import ./lexicon { Word, max_letters }

part proofs/flow

// Every fork divides equally, so a share is always one part in a whole number of parts.
pub data Share { denominator: Int } where denominator >= 1

pub Share is Shown {
  fn text(self) -> Text {
    if @denominator == 1 { "all" } else { "1/{@denominator}" }
  }
}

// A fork has a way for each letter, and one for a word that has ended.
const way_count = 27

// Returns the way that a word goes after `depth` letters: 1 to 26 for a letter, or 0 if it ends.
pub fn way_at(word: Word, depth: Int) -> Int {
  claim 0 <= result < way_count

  if word.get(depth) is some(letter) { Int(letter - 'a') + 1 } else { 0 }
}

// Two words part at a fork exactly when their spellings differ there.
pub proof fn ways_follow_spelling(a: Word, b: Word, depth: Int) {
  require 0 <= depth < max_letters

  claim (way_at(a, depth) == way_at(b, depth)) == (a.get(depth) == b.get(depth))
}

// The words that go this way at a fork.
spec fn branch(words: [Word], depth: Int, way: Int) -> [Word] {
  require 0 <= depth < max_letters

  words.filter(word => way_at(word, depth) == way)
}

spec fn is_taken(words: [Word], depth: Int, way: Int) -> Bool {
  require 0 <= depth < max_letters

  any word in words { way_at(word, depth) == way }
}

spec fn branch_count(words: [Word], depth: Int) -> Int {
  require 0 <= depth < max_letters

  range_list(0, way_count).count(way => is_taken(words, depth, way))
}

// The rule of the river. `words` have run together for `depth` letters, and `word` gets one part in
// this many of their water: an equal part at this fork, and again at each fork below it.
spec fn parts(words: [Word], word: Word, depth: Int) -> Int {
  require 0 <= depth <= max_letters
  decreases max_letters - depth

  if depth == max_letters { return 1 }
  onward = branch(words, depth, way_at(word, depth))
  branch_count(words, depth) * parts(onward, word, depth + 1)
}

// Whether this is what `word` receives when `words` are dug.
pub spec fn receives(words: [Word], word: Word, share: Share) -> Bool {
  share.denominator == parts(words, word, 0)
}

fn count_branches(words: [Word], depth: Int) -> Int {
  require 0 <= depth < max_letters
  claim result == branch_count(words, depth)

  var count = 0
  for way in 0..way_count {
    if words.any(word => way_at(word, depth) == way) { count += 1 }
  }

  count
}

fn count_parts(words: [Word], word: Word, depth: Int) -> Int {
  require 0 <= depth <= max_letters
  claim result == parts(words, word, depth)

  if depth == max_letters { return 1 }
  way = way_at(word, depth)
  onward = words.filter(other => way_at(other, depth) == way)
  count_branches(words, depth) * count_parts(onward, word, depth + 1)
}

// Returns each word's share of the river.
pub fn divide(words: [Word]) -> List<Share> {
  claim result.size == words.size
  claim every at, word in words { receives(words, word, result[at]) }

  words.map(word => Share { denominator: count_parts(words, word, 0) })
}

pub spec fn has_no_repeats(words: [Word]) -> Bool {
  every later in 0..words.size {
    every earlier in 0..later { words[earlier] != words[later] }
  }
}

// The shares add up to the whole river. To add them, each is written as `numerator(word) / whole`,
// over any common denominator.
pub proof fn shares_make_the_whole(words: [Word], whole: Int, numerator: fn(Word) -> Int) {
  require words.size > 0, has_no_repeats(words)
  require every word in words { numerator(word) * parts(words, word, 0) == whole }
  claim words.sum(numerator) == whole

  water_is_kept(words, 0, whole, numerator)
}

// The same, for a list of shares.
pub proof fn divided_shares_make_the_whole(words: [Word], shares: [Share], whole: Size) {
  require words.size > 0, has_no_repeats(words), shares.size == words.size
  require every at, word in words { receives(words, word, shares[at]) }
  require every share in shares { whole % share.denominator == 0 }
  claim shares.sum(share => whole / share.denominator) == whole

  shares_make_the_whole(words, whole, word => numerator_over(whole, words, word))
}

// A word's share depends on which words are dug, and not on their order.
pub proof fn order_is_ignored(first: [Word], second: [Word], word: Word) {
  require is_subset(first, second), is_subset(second, first), first.has(word)
  claim parts(first, word, 0) == parts(second, word, 0)

  parts_grow(first, second, word, 0)
  parts_grow(second, first, word, 0)  // So each is at most the other.
}

// New words never give an older one more water, and never leave it dry.
pub proof fn new_words_only_take(before: [Word], after: [Word], word: Word) {
  require is_subset(before, after), before.has(word)
  claim 1 <= parts(before, word, 0) <= parts(after, word, 0)

  parts_grow(before, after, word, 0)
}

pub spec fn is_subset(few: [Word], many: [Word]) -> Bool {
  every word in few { many.has(word) }
}
