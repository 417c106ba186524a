// One afternoon being played, from the first look at the room to the verdict.
import ./afternoon { Afternoon }
import ./code { can_be_shared }
import ./generator { generate }
import ./review { Review, review }
import ./things { Spell, Thing }
import ./timeline { Timeline }
import ./week { Day }

part proofs/round

pub type Phase = ready | watching | planning | casting | reviewing

table following(phase: Phase) -> Phase {
  :ready     => :watching
  :watching  => :planning
  :planning  => :casting
  :casting   => :reviewing
  :reviewing => :planning
}

// A plan may have the same spell twice, so each line has an id.
pub data Line { key id: Int, spell: Spell }

pub type Stars = Int where 0 <= it <= 3

// Who made the afternoon.
pub type Author = pip(day: Day, seed: u32) | friend

pub type Round {
  pub readonly author: Author,
  pub readonly afternoon: Afternoon,
  pub readonly phase: Phase = :ready,
  pub readonly lines: List<Line> = [],
  pub readonly tries: Int = 0,
  next_id: Int = 0,
}
  claim match @author {
    :pip(day, _) => @afternoon.timeline.spells.size == day.spell_count
    :friend => @afternoon.timeline.spells.size >= 3
  }
  // No try is counted before the afternoon has been watched, and none is judged without counting.
  claim match @phase {
    :ready | :watching => @tries == 0 and @lines.is_empty()
    :planning => @tries >= 0
    :casting | :reviewing => @tries >= 1
  }
  // No two lines have the same id, so striking out or dragging one never takes another with it.
  claim @lines.all_distinct(line => line.id) and every line in @lines { line.id < @next_id }

pub fn Round.new(day: Day, seed: u32) -> Round {
  claim result.author == :pip(day, seed) and result.phase == :ready

  Round { author: :pip(day, seed), afternoon: generate(day, seed) }
}

pub fn Round.from_friend(afternoon: Afternoon) -> Round {
  proved require can_be_shared(afternoon)
  claim result.author == :friend and result.afternoon == afternoon and result.phase == :ready

  Round { author: :friend, afternoon }
}

// A friend's afternoon is no part of the week, so it has no day.
pub fn Round.day(self) -> Day? {
  if @author is :pip(day, _) { day } else { none }
}

pub fn Round.spell_count(self) -> Int { @afternoon.spells().size }

// Moves on if the round is still at `from`, so a button that's pressed twice only counts once.
pub fn Round.move_on(edit self, from: Phase) -> Bool {
  claim result == (old @phase == from)
  claim if not result { identical(self, old self) }

  // The afternoon is watched once, since nothing leads back to it.
  claim if result {
    @phase != :ready and (@phase == :watching) == (from == :ready)
  }

  // A try is counted each time that a plan is cast, and at no other time.
  claim @tries == old @tries + if result and from == :planning { 1 } else { 0 }

  // The only way to a verdict is to cast a plan, and the only way on from one is to mend the plan.
  claim if result {
    (@phase == :casting) == (from == :planning) and (@phase == :reviewing) == (from == :casting)
  }

  claim identical(self, Round { ..old self, phase: @phase, tries: @tries })

  if @phase != from { return false }
  @phase = following(from)
  if @phase == :casting { @tries += 1 }
  true
}

pub fn Round.plan(self) -> List<Spell> {
  claim result.size == @lines.size and every at, line in @lines { result[at] == line.spell }

  @lines.map(line => line.spell)
}

pub fn Round.write(edit self, spell: Spell) {
  claim @plan() == if @phase == :planning { old @plan() + [spell] } else { old @plan() }
  claim identical(self, Round { ..old self, lines: @lines, next_id: @next_id })

  if @phase != :planning { return }
  @lines.push(Line { id: @next_id, spell })
  @next_id += 1
}

// Takes the plan's lines in a new order, or with some struck out.
pub fn Round.revise(edit self, lines: [Line]) {
  proved require lines.all_distinct(line => line.id) and every line in lines { @lines.has(line) }
  claim @lines == if @phase == :planning { lines } else { old @lines }
  claim identical(self, Round { ..old self, lines: @lines })

  if @phase == :planning { @lines = lines }
}

pub fn Round.attempt(self) -> Timeline {
  claim result.start() == @afternoon.dusk() and result.spells == @plan()

  @afternoon.attempt(@plan())
}

// A review gives the answer away, so there's none to be had until a try has been counted.
pub fn Round.review(self) -> Review {
  proved require @phase == :reviewing

  review(@afternoon, @attempt())
}

pub fn Round.is_won(self) -> Bool {
  claim result == (@attempt().end() == @afternoon.noon())

  @afternoon.is_undone_by(@plan())
}

// The things that the plan doesn't leave as they were at noon.
pub fn Round.out_of_place(self) -> List<Thing> {
  claim result.is_empty() == @afternoon.is_undone_by(@plan())
  claim every thing: Thing {
    result.has(thing) == (@attempt().end().state(thing) != @afternoon.noon().state(thing))
  }

  end = @attempt().end()
  Thing.all.filter(thing => end.state(thing) != @afternoon.noon().state(thing))
}

// Any win earns a star. A first try earns two, or three if it wastes no spell.
pub fn Round.stars(self) -> Stars {
  claim (result > 0) == @afternoon.is_undone_by(@plan())
  claim if @phase == :reviewing {
    (result >= 2) == (result > 0 and @tries == 1)
      and (result == 3) == (result >= 2 and @plan().size <= @afternoon.spells().size)
  }

  if not @is_won() { return 0 }
  if @tries > 1 { return 1 }
  if @lines.size > @spell_count() { 2 } else { 3 }
}
