// One afternoon being played, from the first look at the room to the verdict.
import ./afternoon { Afternoon }
import ./generator { generate }
import ./review { Review, review }
import ./things { Spell, Thing }
import ./timeline { Timeline }
import ./week { Day }

pub type Phase = ready | watching | planning | casting | reviewing

table following(phase: Phase) -> Phase {
  :ready     => :watching
  :watching  => :planning
  :planning  => :casting
  :casting   => :reviewing
  :reviewing => :planning
}

// A plan may have the same spell twice, so each line has an id.
pub data Line { key id: Int, spell: Spell }

pub type Stars = Int where 0 <= it <= 3

pub type Round {
  pub readonly day: Day,
  pub readonly seed: u32,
  pub readonly afternoon: Afternoon,
  pub readonly phase: Phase = :ready,
  pub readonly lines: List<Line> = [],
  pub readonly tries: Int = 0,
  next_id: Int = 0,
}
  claim @afternoon.timeline.spells.size == @day.spell_count

pub fn Round.new(day: Day, seed: u32) -> Round {
  Round { day, seed, afternoon: generate(day, seed) }
}

// Moves on if the round is still at `from`, so a button that's pressed twice only counts once.
pub fn Round.move_on(edit self, from: Phase) -> Bool {
  claim result == (old @phase == from)
  claim if not result { identical(self, old self) }

  // The afternoon is watched once, since nothing leads back to it.
  claim if result {
    @phase != :ready and (@phase == :watching) == (from == :ready)
  }

  claim @afternoon == old @afternoon and @lines == old @lines

  if @phase != from { return false }
  @phase = following(from)
  if @phase == :casting { @tries += 1 }
  true
}

pub fn Round.plan(self) -> List<Spell> { @lines.map(line => line.spell) }

pub fn Round.write(edit self, spell: Spell) {
  if @phase != :planning { return }
  @lines.push(Line { id: @next_id, spell })
  @next_id += 1
}

// Takes the plan's lines in a new order, or with some struck out.
pub fn Round.revise(edit self, lines: [Line]) {
  if @phase == :planning { @lines = lines }
}

pub fn Round.attempt(self) -> Timeline { @afternoon.attempt(@plan()) }

pub fn Round.review(self) -> Review { review(@afternoon, @attempt()) }

pub fn Round.is_won(self) -> Bool { @afternoon.is_undone_by(@plan()) }

// The things that the plan doesn't leave as they were at noon.
pub fn Round.out_of_place(self) -> List<Thing> {
  claim result.is_empty() == @afternoon.is_undone_by(@plan())

  end = @attempt().end()
  Thing.all.filter(thing => end.state(thing) != @afternoon.noon().state(thing))
}

// Any win earns a star. A first try earns two, or three if it wastes no spell.
pub fn Round.stars(self) -> Stars {
  claim (result > 0) == @afternoon.is_undone_by(@plan())

  if not @is_won() { return 0 }
  if @tries > 1 { return 1 }
  if @lines.size > @day.spell_count { 2 } else { 3 }
}
