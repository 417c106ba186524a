// What the player is doing, and what each of their choices sets going.
import router
import extra/sortable
import widgets/dialog
import ../rules/code { can_be_shared, decode }
import ../rules/room { practice_room }
import ../rules/round { Phase, Round }
import ../rules/things { Spell, Thing }
import ../rules/tunes { winning_tune }
import ../rules/week { Day }
import ./acting
import ./making
import ./saved
import ./sound
import ./stage

// How long the room stays as a replay leaves it.
const lingering = 2s

// It's none while the player is practicing, or making an afternoon.
pub var round: Round? = none

// A round that a maker handed over may be the only copy of its afternoon.
var is_handed_over = false

// It stays true until the player starts something.
pub var is_link_damaged = false

// The thing whose page of the spellbook is open.
pub var selected = Thing.shoe

pub live things: List<Thing> = @round?.day()?.things() else Thing.all

// From the first spell until the verdict, leaving loses something that can't be had again. So it
// does while a maker's list has a spell, and once that list has been handed over.
live is_under_way = @round?.phase is some(:watching | :planning | :casting)
  or (@round?.phase == :ready and @is_handed_over)
  or making.has_spells

pub fn select(thing: Thing) { @selected = thing }

// A link can name an afternoon. It's then taken out of the address, so a reload doesn't replay it.
task follow_link {
  go_home()
  if router.query("made") is some(code) {
    if decode(code) is some(afternoon) {
      open(Round.from_friend(afternoon))
    } else {
      @is_link_damaged = true
    }

    return router.replace("?")
  }

  day = Day.from_name(router.query("day") else "") else return
  seed = u32.of((router.query("seed") else "").to_int() else -1) else return
  open(Round(day, seed))
  router.replace("?")
}

const leaving_question = "Give up this afternoon?"

task ask_before_closing {
  run while @is_under_way

  await router.ask_before_leaving(leaving_question)
}

pub action leave() {
  skip if running

  if @is_under_way {
    pause()
    is_sure = await dialog.confirm(
      leaving_question,
      detail: "You can't come back to it, or to your {if making.has_spells { "list" } else { "plan" }}.",
      accept: "Give it up",
      decline: "Keep playing",
      is_destructive: true,
    )
    if not is_sure { return }
  }

  go_home()
}

fn go_home() {
  @round = none
  making.end()
  settle()
}

pub fn make() {
  go_home()
  making.begin()
  start_at_the_top()
}

pub fn hand_over() {
  draft = making.draft else return
  if can_be_shared(draft.afternoon) {
    open(Round.from_friend(draft.afternoon), is_handed_over: true)
  }
}

pub fn start(day: Day) { open(Round(day, u32(Random.below(1_000_000)))) }

fn open(fresh: Round, is_handed_over: Bool = false) {
  @round = fresh
  @is_handed_over = is_handed_over
  making.end()
  settle()
  start_at_the_top()
}

fn start_at_the_top() {
  @is_link_damaged = false
  @selected = :shoe
  Window.scroll("html", 0, 0)
}

// On a phone, the buttons that start things are a long way below the room.
fn bring_room_into_view() { Window.scroll_into_view("room") }

// Stops whatever is being acted out, and shows the room that suits the phase.
fn settle() {
  practice.stop()
  perform_afternoon.stop()
  perform_plan.stop()
  replay.stop()
  demonstrate.stop()
  current = @round else return acting.show_noon(practice_room())
  afternoon = current.afternoon
  match current.phase {
    :ready | :watching => acting.show_noon(afternoon.noon())
    :planning | :casting => acting.show_end(afternoon, afternoon.attempt([]))
    :reviewing => acting.show_end(afternoon, current.attempt())
  }
}

// Ends the phase `from`, if the round is still there, and starts the next.
pub fn move_on(from: Phase) {
  has_moved = if edit @round is some(current) { current.move_on(from) } else { false }
  if not has_moved { return }
  settle()
  if from == :ready { perform_afternoon() }
  if from == :planning { perform_plan() }
  if from == :casting { reward() }
}

fn reward() {
  current = @round else return
  if not current.is_won() { return }
  if current.day() is some(day) { saved.record(day, current.stars()) }
  sound.play(winning_tune)
}

// Only the afternoon pauses, since it's the one thing that can't be seen again.
pub fn pause() {
  if @round?.phase == :watching { stage.set_paused(true) }
}

pub fn write(spell: Spell) {
  if edit @round is some(current) { current.write(spell) }
}

pub fn strike_out(id: Int) {
  if edit @round is some(current) { current.revise(current.lines.filter(line => line.id != id)) }
}

pub fn reorder(move: sortable.Move<Int>) {
  if edit @round is some(current) {
    var lines = copy current.lines
    move.apply(edit lines, line => line.id)
    current.revise(lines)
  }
}

pub action practice(spell: Spell) {
  restart if running

  await acting.perform_practice(spell)
}

action perform_afternoon() {
  restart if running

  current = @round else return
  bring_room_into_view()
  await acting.perform_afternoon(current.afternoon)
  move_on(:watching)
}

action perform_plan() {
  restart if running

  current = @round else return
  bring_room_into_view()
  await acting.perform_attempt(current.afternoon, current.attempt())
  move_on(:casting)
}

// Acts out one step of the plan again, once the verdict is in.
pub action replay(at: Int) {
  restart if running

  current = @round else return
  demonstrate.stop()
  acting.drop_cue()
  bring_room_into_view()
  await acting.perform_step(current.afternoon, current.attempt(), at)
  await sleep(lingering)
  settle()
}

// Acts out the diagram's steps, which are a way to win.
pub action demonstrate() {
  restart if running

  current = @round else return
  if current.phase != :reviewing { panic("the answer is only shown with a verdict") }
  replay.stop()
  bring_room_into_view()
  solution = current.review().solution()
  await acting.perform_attempt(current.afternoon, current.afternoon.attempt(solution))
  await sleep(lingering)
  settle()
}
