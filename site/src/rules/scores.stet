// The most stars that each day has earned.
import json { Json }
import ./round { Stars }
import ./week { Day }

pub type Scores { best: Map<Day, Stars> = Map() }
pub Scores is Json

pub fn Scores.new() -> Scores { Scores {} }

pub fn Scores.stars(self, day: Day) -> Stars { @best.get(day) else 0 }

// A worse try never takes a star away.
pub fn Scores.record(edit self, day: Day, stars: Stars) {
  claim @stars(day) == max(stars, old @stars(day))
  claim every other: Day { other == day or @stars(other) == (old self).stars(other) }

  if stars > @stars(day) { @best[day] = stars }
}

pub fn Scores.total(self) -> Int { Day.all.sum(day => Int(@stars(day))) }

// The first day that isn't won, or failing that the first that could be won better.
pub fn Scores.suggestion(self) -> Day {
  unwon = Day.all.first_where(day => @stars(day) == 0)
  unwon else Day.all.first_where(day => @stars(day) < 3) else :sunday
}

test "the suggestion works through the week, and then goes back for missed stars" {
  var scores = Scores()
  expect scores.suggestion() == :monday
  scores.record(:monday, 1)
  expect scores.suggestion() == :tuesday
  for day in Day.all[1..] { scores.record(day, 3) }
  expect scores.suggestion() == :monday and scores.total() == 19
  scores.record(:monday, 3)
  expect scores.suggestion() == :sunday
}
