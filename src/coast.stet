// A puzzle: villages, and one set of words that satisfies them all.
import ./delta { Delta }
import ./flow
import ./lexicon { Word }
import ./villages { Village }

pub type Coast {
  pub readonly title: Text,
  pub readonly advice: Text,
  pub readonly villages: List<Village>,
  pub readonly answer: Delta,
}
  claim every word in @answer.words { lexicon.is_listed(word) }
  claim @villages.size == @answer.words.size
  claim villages.line_up(@villages, @answer)

const name_starts = [
  "Ash", "Crab", "Dun", "Eel", "Fen", "Gull", "Kelp", "Mud", "Oak", "Pike", "Reed", "Sand", "Tern",
]

const name_ends = ["by", "ford", "wick", "holm", "ton", "mere", "port"]

// The lists' sizes have no common factor, so consecutive numbers run through every pairing.
fn village_name(number: Size) -> Text {
  "{name_starts[number % name_starts.size]}{name_ends[number % name_ends.size]}"
}

// Makes a village for each of `words`, which asks for the share that its word receives. The words
// that are also in `old_words` are dug from the start.
pub fn Coast.new(title: Str, advice: Str, words: [Word], old_words: [Word]) -> Coast {
  claim every word: Word { result.answer.words.has(word) == words.has(word) }
  claim every word: Word {
    villages.is_settled(result.villages, word) == (words.has(word) and old_words.has(word))
  }

  answer = Delta(words.map(word => lexicon.find(word) else panic("{word} isn't listed")))
  first_name = words.sum(word => word.bytes.sum(letter => Int(letter)))
  var settled = List<Village>()
  for at, word in answer.words {
    settled.push(Village {
      name: village_name(first_name + at),
      wants: answer.shares[at],
      old_channel: if old_words.has(word) { some(word) } else { none },
    })
  }

  Coast { title, advice, villages: settled, answer }
}

pub fn Coast.is_old_channel(self, spelling: Str) -> Bool {
  claim result == villages.is_settled(@villages, spelling)

  villages.is_old_channel(@villages, spelling)
}

// Whether all of the old channels are dug, and nothing else is.
pub spec fn Coast.is_untouched(self, dug: Delta) -> Bool {
  every word: Word { dug.words.has(word) == villages.is_settled(@villages, word) }
}

// The river as the player finds it.
pub fn Coast.start(self) -> Delta {
  claim @is_untouched(result)
  claim flow.is_subset(result.words, @answer.words)

  Delta(@answer.words.filter(word => @is_old_channel(word)))
}

pub fn Coast.is_won_by(self, dug: Delta) -> Bool { villages.are_satisfied(@villages, dug) }

// Every coast is won by digging its answer's words, in any order, and they're all listed.
pub proof fn can_be_won(coast: Coast, dug: Delta) {
  require flow.is_subset(dug.words, coast.answer.words)
  require flow.is_subset(coast.answer.words, dug.words)

  claim coast.is_won_by(dug)
  claim every word in dug.words { lexicon.is_listed(word) }

  delta.same_words_same_delta(dug, coast.answer)
}
