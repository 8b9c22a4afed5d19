// A player's work on one coast, and the moves that change it.
import ./coast { Coast }
import ./delta { Delta }
import ./lexicon { Word }
import ./villages

pub type Refusal = not_listed | already_dug | not_dug | old_channel

pub type Stars = Int where 0 <= it <= 3

// What a win earns.
pub table Rating | stars: Stars {
  hinted         | 1
  filled_in      | 2
  flawless       | 3
}

pub type Attempt {
  pub readonly coast: Coast,
  pub readonly dug: Delta,
  pub readonly hints: List<Word> = [],
  // Whether a channel has been filled in since the coast started or last restarted.
  pub readonly has_filled_in: Bool = false,
  // The best that any win here has earned.
  pub readonly stars: Stars = 0,
}
  claim every word in @dug.words { lexicon.is_listed(word) }
  claim every word in @hints { @coast.answer.words.has(word) }
  // Old channels are always dug.
  claim every village in @coast.villages {
    if village.old_channel is some(home) { @dug.words.has(home) }
  }
  // No move changes the puzzle.
  claim every method { @coast == old @coast }
  // Hints are kept through every move, even a restart.
  claim every method except [take_hint] { @hints == old @hints }
  claim every pub method { @has_earned_stars_since(old self) }

// Stars never go down. They go up only as the river changes to a winning one, to what that earns.
pub spec fn Attempt.has_earned_stars_since(self, before: Attempt) -> Bool {
  @stars == before.stars
    or (@stars > before.stars and @stars == @rating().stars and @is_won() and @dug != before.dug)
}

pub spec fn Attempt.is_fresh(self) -> Bool {
  @coast.is_untouched(@dug) and @hints.is_empty() and not @has_filled_in and @stars == 0
}

pub fn Attempt.new(take puzzle: Coast) -> Attempt {
  claim result.coast == puzzle and result.is_fresh()

  Attempt { dug: puzzle.start(), coast: puzzle }
}

// What's saved of an attempt. The coast itself is made again from its number.
pub data Record { dug: List<Word>, hints: List<Word>, has_filled_in: Bool, stars: Stars }

pub fn Attempt.record(self) -> Record {
  Record { dug: @dug.words, hints: @hints, has_filled_in: @has_filled_in, stars: @stars }
}

pub spec fn Record.fits(self, puzzle: Coast) -> Bool {
  (every word in @dug { lexicon.is_listed(word) })
    and (every word: Word {
      if villages.is_settled(puzzle.villages, word) { @dug.has(word) }
    })
    and every word in @hints { puzzle.answer.words.has(word) }
}

pub spec fn Attempt.matches(self, record: Record) -> Bool {
  @hints == record.hints
    and @has_filled_in == record.has_filled_in
    and @stars == record.stars
    and every word: Word { @dug.words.has(word) == record.dug.has(word) }
}

// Returns none if the record breaks the coast's rules.
pub fn Attempt.resume(take puzzle: Coast, record: Record) -> Attempt? {
  claim (result is not none) == record.fits(puzzle)
  claim if result is some(resumed) { resumed.coast == puzzle and resumed.matches(record) }

  is_sound = record.dug.all(word => lexicon.find(word) is not none)
    and puzzle.start().words.all(word => record.dug.has(word))
    and record.hints.all(word => puzzle.answer.words.has(word))
  if not is_sound { return none }
  Attempt {
    coast: puzzle,
    dug: Delta(record.dug),
    hints: record.hints,
    has_filled_in: record.has_filled_in,
    stars: record.stars,
  }
}

// A record leaves out nothing but the coast.
pub proof fn record_is_enough(left: Attempt, resumed: Attempt) {
  require resumed.coast == left.coast and resumed.matches(left.record())

  claim resumed == left

  delta.same_words_same_delta(resumed.dug, left.dug)
}

pub fn Attempt.is_won(self) -> Bool {
  // It's won when every village can have a channel of its own with its share, and not before.
  claim result == any channels: List<Size?> { villages.serves_all(@coast.villages, @dug, channels) }

  @coast.is_won_by(@dug)
}

// Whether the coast has stars, a hint or a channel that the player dug.
pub spec fn Attempt.has_progress(self) -> Bool {
  @stars > 0 or @hints.size > 0 or not @coast.is_untouched(@dug)
}

pub fn Attempt.is_begun(self) -> Bool {
  claim result == @has_progress()

  @stars > 0 or not @hints.is_empty() or @dug.words.any(word => not @coast.is_old_channel(word))
}

// What a win earns, as things stand.
pub fn Attempt.rating(self) -> Rating {
  if not @hints.is_empty() { :hinted } else if @has_filled_in { :filled_in } else { :flawless }
}

// Whether the move from `before` got the stars that it should.
pub spec fn Attempt.is_rated_since(self, before: Attempt) -> Bool {
  earned = if @hints.size > 0 { 1 } else if @has_filled_in { 2 } else { 3 }
  @stars == if @is_won() { max(before.stars, earned) } else { before.stars }
}

fn Attempt.rate_move(edit self) {
  if @is_won() { @stars = max(@stars, @rating().stars) }
}

pub fn Attempt.dig(edit self, spelling: Str) {
  claim succeeds == (lexicon.is_listed(spelling) and not (old @dug).has(spelling))
  claim if fails { self == old self }
  claim if succeeds {
    every word: Word {
      @dug.words.has(word) == ((old @dug).words.has(word) or word == spelling)
    }
  }

  claim if succeeds {
    @has_filled_in == old @has_filled_in and @is_rated_since(old self)
  }

  word = lexicon.find(spelling) else fail Refusal.not_listed
  if @dug.has(spelling) { fail Refusal.already_dug }
  @dug = @dug.with_channel(word)
  @rate_move()
}

pub fn Attempt.fill_in(edit self, spelling: Str) {
  claim succeeds == ((old @dug).has(spelling) and not @coast.is_old_channel(spelling))
  claim if fails { self == old self }
  claim if succeeds {
    every word: Word {
      @dug.words.has(word) == ((old @dug).words.has(word) and word != spelling)
    }
  }

  claim if succeeds { @has_filled_in and @is_rated_since(old self) }

  if not @dug.has(spelling) { fail Refusal.not_dug }
  if @coast.is_old_channel(spelling) { fail Refusal.old_channel }
  @dug = @dug.without_channel(spelling)
  @has_filled_in = true
  @rate_move()
}

// Returns the river as it would be with this draft dug. An unfinished word has a plan too, once it
// has left the other channels, since its remaining letters can't change any share.
pub fn Attempt.plan(self, draft: Str) -> Delta? {
  // A word that can be dug always has a plan, with the same channels that digging it gives.
  claim if lexicon.find(draft) is not none and not @dug.has(draft) { result is not none }
  claim if result is some(planned) {
    every other: Word {
      planned.words.has(other) == (@dug.words.has(other) or other == draft)
    }
  }

  word = try Word.of(draft)
  if @dug.has(draft) { return none }
  is_alone = not @dug.words.any(other => other.starts_with(draft))
  has_course =
    lexicon.find(draft) is not none or (is_alone and not lexicon.starting_with(draft).is_empty())
  if has_course { @dug.with_channel(word) } else { none }
}

pub fn Attempt.restart(edit self) {
  claim @coast.is_untouched(@dug) and not @has_filled_in and @stars == old @stars

  @dug = @coast.start()
  @has_filled_in = false
}

// Undoes the moves since `earlier`. Hints have been seen and stars never go down, so those stay.
pub fn Attempt.rewind_to(edit self, earlier: Attempt) {
  proved require earlier.coast == @coast

  @dug = earlier.dug
  @has_filled_in = earlier.has_filled_in
}

// Whether the player has been shown this word of the answer.
spec fn Attempt.knows(self, word: Word) -> Bool {
  @hints.has(word) or villages.is_settled(@coast.villages, word)
}

// The words of the answer that the player hasn't been told.
pub fn Attempt.secrets(self) -> List<Word> {
  claim every word: Word {
    result.has(word) == (@coast.answer.words.has(word) and not @knows(word))
  }

  @coast.answer.words.filter(word => not @coast.is_old_channel(word) and not @hints.has(word))
}

// Whether the player has been told one more word than `before`, if any was left to tell.
pub spec fn Attempt.is_hinted_since(self, before: Attempt) -> Bool {
  if every word in @coast.answer.words { before.knows(word) } {
    @hints == before.hints
  } else {
    @hints.last() is some(hint) and @hints == before.hints + [hint] and not before.knows(hint)
  }
}

// Gives away one more word of the answer, preferring one that isn't dug already.
pub fn Attempt.take_hint(edit self) {
  claim @dug == old @dug
  claim @is_hinted_since(old self)

  if @secrets().min_by(word => @dug.has(word)) is some(word) { @hints.push(word) }
}

// Once the hints have run out, digging just those beside the old channels wins.
pub proof fn hints_win(attempt: Attempt) {
  require every word in attempt.coast.answer.words { attempt.knows(word) }
  require every word: Word { attempt.dug.words.has(word) == attempt.knows(word) }

  claim attempt.is_won()

  coast.can_be_won(attempt.coast, attempt.dug)
}
