// The seven levels. Each day has more spells than the last, and most add a thing to the room.
import ./things { Thing }

pub table Day | title: Str  | spell_count: Int | news: Str {
  monday      | "Monday"    | 3                | "A shoe, some wool, a cup and a box."
  tuesday     | "Tuesday"   | 4                | "A candle. It can't be put away lit."
  wednesday   | "Wednesday" | 5                | "A basket, big enough for the box."
  thursday    | "Thursday"  | 6                | "The cat, who only moves when asleep."
  friday      | "Friday"    | 8                | "A trunk, big enough for the basket."
  saturday    | "Saturday"  | 10               | "An umbrella. Indoors, too."
  sunday      | "Sunday"    | 12               | "Everything, all afternoon."
}

table first_day(thing: Thing) -> Day {
  :shoe or :wool or :cup or :box => :monday
  :candle                        => :tuesday
  :basket                        => :wednesday
  :cat                           => :thursday
  :trunk                         => :friday
  :umbrella                      => :saturday
}

pub fn Day.things(self) -> List<Thing> {
  Thing.all.filter(thing => Int(first_day(thing)) <= Int(self))
}

pub fn Day.next(self) -> Day? { Day.all.get(Int(self) + 1) }
