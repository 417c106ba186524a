// The afternoon that the player is making. The draft changes as soon as a spell is chosen, and the
// picture follows it, so a spell counts even if the next one cuts it short.
import extra/sortable
import ../rules/draft { Draft, Snag }
import ../rules/room { practice_room }
import ../rules/things { Spell }
import ./acting

pub var draft: Draft? = none

// If the last choice was refused for taking back a listed spell, this is that spell's position.
pub var taken_back: Int? = none

// If the last change to the list was refused, this is why.
pub var snag: Snag? = none

pub live has_spells = @draft is some(draft) and not draft.spells().is_empty()

pub fn begin() {
  @draft = Draft(practice_room())
  settle()
}

pub fn end() {
  @draft = none
  settle()
}

pub fn start_clock() {
  if edit @draft is some(current) { current.start_clock() }
  settle()
}

pub fn change_noon() {
  if edit @draft is some(current) { current.change_noon() }
  settle()
}

pub fn rub_out() {
  if edit @draft is some(current) { current.rub_out() }
  settle()
}

pub fn strike_out(spell: Spell) {
  if edit @draft is some(current) {
    settle_revision(current.revise(current.spells().filter(listed => listed != spell)))
  }
}

pub fn reorder(move: sortable.Move<Spell>) {
  if edit @draft is some(current) {
    var spells: List<Spell> = copy current.spells()
    move.apply(edit spells, spell => spell)
    settle_revision(current.revise(spells))
  }
}

fn settle_revision(snag: Snag?) {
  settle()
  @snag = snag
  if snag is not none { bring_refusal_into_view() }
}

// Returns false if the spell is refused.
pub fn choose(spell: Spell) -> Bool {
  before = @draft else return false
  var after = before
  refusal = after.choose(spell)
  @draft = after
  settle()
  if refusal is some(:takes_back(at)) { @taken_back = at } else { perform(spell, before, after) }
  if refusal is not none { bring_refusal_into_view() }
  refusal is none
}

// On a phone, a maker who has scrolled down to the list wouldn't see why it hasn't changed.
fn bring_refusal_into_view() { Window.scroll_into_view("caption") }

action perform(spell: Spell, before: Draft, after: Draft) {
  restart if running

  await acting.perform_choice(spell, before, after)
}

// Stops whatever is being acted out, and shows the room as the draft has it.
fn settle() {
  perform.stop()
  @taken_back = none
  @snag = none
  if @draft is some(current) { acting.show_draft(current) }
}
