// The coasts and the stars that the logbook lists.
part of app

// The coasts that the logbook lists.
pub fn App.logged_coasts(self) -> List<CoastNumber> {
  claim every number: CoastNumber { result.has(number) == @is_logged(number) }
  claim result.is_sorted()

  var numbers = Set<CoastNumber>()
  for lesson in 0..atlas.lesson_count {
    invariant every number: CoastNumber { numbers.has(number) == (number <= lesson) }

    numbers.add(lesson + 1)
  }

  for number, work in @set_aside {
    invariant every done: CoastNumber {
      numbers.has(done)
        == (done <= atlas.lesson_count
          or (not _rest.has(done) and @set_aside.get(done) is some(left) and left.has_progress()))
    }

    if work.is_begun() { numbers.add(number) }
  }

  numbers.add(@number)
  numbers.keys().sorted()
}

// The logbook's coast beside `chosen`, or `chosen` itself at either end.
pub fn App.logged_beside(self, chosen: CoastNumber, direction: Direction) -> CoastNumber {
  numbers = @logged_coasts()
  match direction {
    :previous => numbers.last_where(number => number < chosen) else chosen
    :next => numbers.first_where(number => number > chosen) else chosen
  }
}

pub fn App.total_stars(self) -> Int {
  var total: Int = @attempt.stars
  for _, work in @set_aside { total += work.stars }
  total
}

// The rest of this file is for the claims, and never runs.

pub spec fn App.is_logged(self, number: CoastNumber) -> Bool {
  number <= 10 or number == @number or (@work_on(number) is some(work) and work.has_progress())
}
