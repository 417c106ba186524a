// Has the room act out a string of spells. The functions that perform wait until it's over.
import ../rules/afternoon { Afternoon }
import ../rules/distances { distances }
import ../rules/draft { Draft }
import ../rules/room { Room }
import ../rules/things { Spell }
import ../rules/timeline { Timeline }
import ./stage

const dusk = 6.0
const nightfall = 7.0

// Nobody knows how long a draft will be, so its clock goes at the pace of the longest.
const draft_spells_an_hour = 3.0

// A spell that has to be remembered, or an obstacle that has to be read, is given longer.
const watching_pace = 2.6s
const blocked_pace = 3s
const casting_pace = 1.5s

// The position of the spell that's being acted out, in the list that it comes from.
pub var cue: Int? = none

pub fn drop_cue() { @cue = none }

// Shows the room as an attempt leaves it, with no spell under way.
pub fn show_end(afternoon: Afternoon, attempt: Timeline) {
  proved require attempt.start() == afternoon.dusk()

  @cue = none
  stage.show(attempt.end(), hours(afternoon, attempt)[attempt.spells.size])
}

pub fn show_noon(room: Room) {
  @cue = none
  stage.show(room, 0)
}

pub fn show_draft(draft: Draft) { stage.show(draft.room(), hour_of(draft)) }

// Acts out the spell that a maker chose, which took their draft from `before` to `after`.
pub fn perform_choice(spell: Spell, before: Draft, after: Draft) {
  show_draft(before)
  await stage.perform(spell, hour_of(after), casting_pace)
}

fn hour_of(draft: Draft) -> F64 { F64(draft.spells().size) / draft_spells_an_hour }

pub fn perform_practice(spell: Spell) { await stage.perform(spell, 0, casting_pace) }

pub fn perform_afternoon(afternoon: Afternoon) {
  for at, spell in afternoon.spells() {
    @cue = at
    await stage.perform(spell, hour_at(at + 1, afternoon), watching_pace)
  }
}

pub fn perform_attempt(afternoon: Afternoon, attempt: Timeline) {
  proved require attempt.start() == afternoon.dusk()

  for at in 0..attempt.spells.size {
    @cue = at
    await perform_step(afternoon, attempt, at)
  }
}

// Acts out one step of an attempt, from the room as that step found it.
pub fn perform_step(afternoon: Afternoon, attempt: Timeline, at: Int) {
  proved require attempt.start() == afternoon.dusk()

  clock = hours(afternoon, attempt)
  pace = if attempt.obstacle(at) is none { casting_pace } else { blocked_pace }
  stage.show(attempt.rooms[at], clock[at])
  await stage.perform(attempt.spells[at], clock[at + 1], pace)
}

fn hours(afternoon: Afternoon, attempt: Timeline) -> List<F64> {
  proved require attempt.start() == afternoon.dusk()

  distances(afternoon, attempt).map(distance => hour_at(distance, afternoon))
}

// The time when the room is this many spells from noon. Stray spells can take it past dusk.
fn hour_at(distance: Int, afternoon: Afternoon) -> F64 {
  min(dusk * F64(distance) / F64(afternoon.spells().size), nightfall)
}
