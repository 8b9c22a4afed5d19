// The coasts, in the order that they're played.
import ./coast { Coast }
import ./lexicon { Word }
import ./survey

pub type CoastNumber = Int where it >= 1, "must be 1 or more"

// A coast that was made by hand. Its answer is `old_words` and `new_words` together.
data Lesson { title: Text, advice: Text, old_words: List<Word> = [], new_words: List<Word> }

const lessons: List<Lesson> = [
  Lesson {
    title: "Headwaters",
    advice: "To split the river, type car, cat and dog, each with Enter.",
    new_words: ["car", "cat", "dog"],
  },
  Lesson {
    title: "Three Ways",
    advice: "Three different first letters split the river into thirds.",
    new_words: ["eel", "fen", "mud", "mist"],
  },
  Lesson {
    title: "The Old Channel",
    advice: "Branch off the old channel until its village has its share.",
    old_words: ["river"],
    new_words: ["rain", "rock", "sea"],
  },
  Lesson {
    title: "Word's End",
    advice: "Where one word ends and another goes on, that's a fork too.",
    old_words: ["sea", "set"],
    new_words: ["seal"],
  },
  Lesson {
    title: "The Staircase",
    advice: "Every letter of a word is a chance to halve its water again.",
    old_words: ["stone"],
    new_words: ["cliff", "sand", "stair", "storm"],
  },
  Lesson {
    title: "Two Marshes",
    advice: "A ninth is a third of a third. How many ways make a sixth?",
    old_words: ["marsh", "reed"],
    new_words: ["heron", "mist", "moss", "rush"],
  },
  Lesson {
    title: "Five Fingers",
    advice: "The first fork divides every share. What goes into them all?",
    old_words: ["shell", "spray"],
    new_words: ["sail", "shoal", "silt", "spit", "spate", "surf"],
  },
  Lesson {
    title: "Close Neighbors",
    advice: "A fork above where two words part takes water from them both.",
    old_words: ["crab", "crane"],
    new_words: ["boat", "clam", "cove", "crank"],
  },
  Lesson {
    title: "The Pearl Beds",
    advice: "Old channels that run together leave few places for a new fork.",
    old_words: ["pea", "pear", "pearl"],
    new_words: ["peat", "pier", "pool", "tide"],
  },
  Lesson {
    title: "The Great Fan",
    advice: "Find shares that add up to a third, and put them on one branch.",
    old_words: ["brine", "brook", "water"],
    new_words: ["bay", "brink", "gull", "wade", "wave", "weir"],
  },
]

pub const lesson_count = lessons.size

// After the lessons, coasts start with five villages, and gain one at every third coast.
fn village_count(number: CoastNumber) -> survey.VillageCount {
  require number > lessons.size

  min(5 + (number - lessons.size - 1) / 3, survey.max_villages)
}

pub fn coast_at(number: CoastNumber) -> Coast {
  lesson = lessons.get(number - 1) else return survey.discover(number, village_count(number))
  Coast(lesson.title, lesson.advice, lesson.old_words + lesson.new_words, lesson.old_words)
}
