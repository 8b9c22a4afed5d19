// A plain model of how water divides. It checks flow.stet, so it mustn't use anything from there.

// Counts the different continuations of each of the word's beginnings.
pub fn plain_denominator(words: [Text], word: Str) -> Int {
  var denominator = 1
  for size in 0..=word.size {
    sharing = words.filter(other => other.starts_with(word.first_bytes(size)))
    denominator *= Set.of(sharing.map(other => other.get(size))).size
  }

  denominator
}
