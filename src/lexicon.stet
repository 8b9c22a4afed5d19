// The built-in list of words.

pub const max_letters = 5

// A spelling that a channel can have. It may be only the beginning of a listed word.
pub type Word = Text where 1 <= it.size <= max_letters and it.bytes.all(c => 'a' <= c <= 'z')

const source: [u8] = embed "words.txt"

// In alphabetical order.
pub const listed: List<Word> = parse(source)

fn parse(text: [u8]) -> List<Word> {
  text.words().map(word => Word.of(word.utf8_lossy()) else panic("words.txt has a bad word"))
}

// It's opaque so that other proofs don't work through thousands of words.
pub spec fn is_listed(spelling: Str) -> Bool {
  opaque
  listed.any(word => word == spelling)
}

// Returns the word that's spelled this way, if it's listed.
pub fn find(spelling: Str) -> Word? {
  claim (result is not none) == is_listed(spelling)
  claim if result is some(word) { word == spelling }

  listed.first_where(word => word == spelling)
}

pub fn starting_with(beginning: Str) -> [Word] {
  rest = listed[listed.partition_point(word => word < beginning)..]
  rest[..rest.partition_point(word => word.starts_with(beginning))]
}

// Returns the words for each way in which this beginning can go on, or end.
pub fn branches(beginning: Str) -> List<[Word]> {
  var found = List<[Word]>(), rest = starting_with(beginning)
  while not rest.is_empty() {
    way = rest[0].get(beginning.size)
    end = rest.partition_point(word => word.get(beginning.size) == way)
    found.push(rest[..end])
    rest = rest[end..]
  }

  found
}

// Returns the shortest word for each way in which this beginning can go on, or end.
pub fn one_for_each_branch(beginning: Str) -> List<Word> {
  var examples = List<Word>()
  for branch in branches(beginning) {
    examples.push(branch.min_by(word => word.size) else panic("a branch is never empty"))
  }

  examples
}
