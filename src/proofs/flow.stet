// Inductions down the river, from one fork to the next.
part of flow

proof fn has_a_branch(words: [Word], word: Word, depth: Int) {
  require 0 <= depth < max_letters, words.has(word)
  claim branch_count(words, depth) >= 1

  way = way_at(word, depth)
  prove is_taken(words, depth, range_list(0, way_count)[way])
}

proof fn parts_grow(few: [Word], many: [Word], word: Word, depth: Int) {
  require 0 <= depth <= max_letters, is_subset(few, many), few.has(word)
  claim 1 <= parts(few, word, depth) <= parts(many, word, depth)
  decreases max_letters - depth

  if depth < max_letters {
    way = way_at(word, depth)
    parts_grow(branch(few, depth, way), branch(many, depth, way), word, depth + 1)
    has_a_branch(few, word, depth)
    prove every other in 0..way_count {
      if is_taken(few, depth, other) { is_taken(many, depth, other) }
    }
  }
}

spec fn run_together(words: [Word], depth: Int) -> Bool {
  require 0 <= depth <= max_letters

  every a in words {
    every b in words {
      every at in 0..depth { way_at(a, at) == way_at(b, at) }
    }
  }
}

proof fn same_course_same_word(a: Word, b: Word) {
  require every at in 0..max_letters { way_at(a, at) == way_at(b, at) }
  claim a == b
}

// What enters a stretch of river, `water`, is what leaves by its mouths.
proof fn water_is_kept(words: [Word], depth: Int, water: Int, amount: fn(Word) -> Int) {
  require 0 <= depth <= max_letters, words.size > 0
  require has_no_repeats(words), run_together(words, depth)
  require every word in words { amount(word) * parts(words, word, depth) == water }
  claim words.sum(amount) == water
  decreases max_letters - depth

  first = words[0]
  if depth == max_letters {
    same_course_same_word(first, words[words.size - 1])
    prove words.size == 1
  } else {
    portion = amount(first) * parts(branch(words, depth, way_at(first, depth)), first, depth + 1)
    has_a_branch(words, first, depth)
    prove portion * branch_count(words, depth) == water
    prove every way in 0..way_count {
      branch(words, depth, way).sum(amount) == if is_taken(words, depth, way) { portion } else { 0 }
    } by {
      onward = branch(words, depth, way)
      if is_taken(words, depth, way) {
        prove every word in onward { amount(word) * parts(onward, word, depth + 1) == portion } by {
          prove words.has(word) and way_at(word, depth) == way
          prove parts(words, word, depth)
            == branch_count(words, depth) * parts(onward, word, depth + 1)
          prove amount(word) * parts(words, word, depth) == water
        }

        water_is_kept(onward, depth + 1, portion, amount)
      } else {
        prove onward.size == 0
      }
    }

    sum_by_branch(words, depth, way_count, portion, amount)
    prove words.filter(word => way_at(word, depth) < way_count) == words
  }
}

// Adds up the first `ways` ways of a fork, when each branch that's taken carries `portion`.
proof fn sum_by_branch(
  words: [Word],
  depth: Int,
  ways: Int,
  portion: Int,
  amount: fn(Word) -> Int,
) {
  require 0 <= depth < max_letters, 0 <= ways <= way_count
  require every way in 0..ways {
    branch(words, depth, way).sum(amount) == if is_taken(words, depth, way) { portion } else { 0 }
  }

  claim words.filter(word => way_at(word, depth) < ways).sum(amount)
    == portion * range_list(0, ways).count(way => is_taken(words, depth, way))

  if ways > 0 {
    sum_by_branch(words, depth, ways - 1, portion, amount)
    split_off_branch(words, depth, ways - 1, amount)
  }
}

proof fn split_off_branch(words: [Word], depth: Int, way: Int, amount: fn(Word) -> Int) {
  require 0 <= depth < max_letters
  claim words.filter(word => way_at(word, depth) < way + 1).sum(amount)
    == words.filter(word => way_at(word, depth) < way).sum(amount)
      + branch(words, depth, way).sum(amount)
}

// It's opaque so that the induction doesn't have to reason about division.
spec fn numerator_over(whole: Int, words: [Word], word: Word) -> Int {
  opaque
  whole / max(parts(words, word, 0), 1)
}
