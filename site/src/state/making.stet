// The afternoon that the player is making. The draft changes as soon as a spell is chosen, and the
// picture follows it, so a spell counts even if the next one cuts it short.
import extra/sortable
import ../rules/draft { Draft, Refusal }
import ../rules/room { practice_room }
import ../rules/things { Spell }
import ./acting

pub var draft: Draft? = none

// If the last change to the list was refused, this is why.
pub var refusal: Refusal? = none

pub fn begin() {
  @draft = Draft(practice_room())
  settle()
}

pub fn end() {
  @draft = none
  settle()
}

pub fn start_clock() {
  if edit @draft is some(current) { current.start_clock() }
  settle()
}

pub fn change_noon() {
  if edit @draft is some(current) { current.change_noon() }
  settle()
}

pub fn rub_out() {
  if edit @draft is some(current) { current.rub_out() }
  settle()
}

pub fn strike_out(spell: Spell) {
  if edit @draft is some(current) {
    settle(refusal: current.revise(current.spells().filter(listed => listed != spell)))
  }
}

// Returns false if the move is refused.
pub fn reorder(move: sortable.Move<Spell>) -> Bool {
  edit current = @draft else return false
  var spells: List<Spell> = copy current.spells()
  move.apply(edit spells, spell => spell)
  answer = current.revise(spells)
  settle(refusal: answer)
  answer is none
}

// Returns false if the spell is refused.
pub fn choose(spell: Spell) -> Bool {
  before = @draft else return false
  var after = before
  answer = after.choose(spell)
  @draft = after
  settle(refusal: answer)

  // A blocked spell is acted out too, so that the room shows what's in its way.
  if answer is not some(:takes_back(_, _)) { perform(spell, before, after) }
  answer is none
}

action perform(spell: Spell, before: Draft, after: Draft) {
  restart if running

  await acting.perform_choice(spell, before, after)
}

// Stops whatever is being acted out, and shows the room as the draft has it.
fn settle(refusal: Refusal? = none) {
  perform.stop()
  @refusal = refusal
  if @draft is some(current) { acting.show_draft(current) }

  // On a phone, a maker who has scrolled down to the list wouldn't see why it hasn't changed.
  if refusal is not none { Window.scroll_into_view("caption") }
}
