// Whether the player is at home, making an afternoon or playing one, and the ways between those.
import router
import widgets/dialog
import ../rules/code { can_be_shared, decode }
import ../rules/draft { Draft }
import ../rules/room { practice_room }
import ../rules/round { Round }
import ../rules/things { Spell, Thing }
import ../rules/week { Day }
import ./acting
import ./making
import ./playing

// Home is the first screen, whose room is for practice.
pub type Activity = at_home | making(draft: Draft) | playing(round: Round)

// A round and a draft never go on at once, since each is begun by way of `go_home`.
pub live activity: Activity = match (playing.round, making.draft) {
  (some(round), _) => :playing(round)
  (none, some(draft)) => :making(draft)
  (none, none) => :at_home
}

pub live is_at_home = @activity is :at_home

// A round that a maker handed over may be the only copy of its afternoon.
var is_handed_over = false

// It stays true until the player starts something.
pub var is_link_damaged = false

// The thing whose page of the spellbook is open.
pub var selected = Thing.shoe

pub live things: List<Thing> = playing.round?.day()?.things() else Thing.all

// From the first spell until the verdict, leaving loses something that can't be had again. So it
// does while a maker's list has a spell, and once that list has been handed over.
live is_under_way = match @activity {
  :at_home => false
  :making(draft) => not draft.spells().is_empty()
  :playing(round) => match round.phase {
    :ready => @is_handed_over
    :watching | :planning | :casting => true
    :reviewing => false
  }
}

pub fn select(thing: Thing) { @selected = thing }

// A link can name an afternoon. It's then taken out of the address, so a reload doesn't replay it.
task follow_link {
  go_home()
  if router.query("made") is some(code) {
    if decode(code) is some(afternoon) {
      open(Round.from_friend(afternoon))
    } else {
      @is_link_damaged = true
    }

    return router.replace("?")
  }

  day = Day.from_name(router.query("day") else "") else return
  seed = u32.of((router.query("seed") else "").to_int() else -1) else return
  open(Round(day, seed))
  router.replace("?")
}

const leaving_question = "Give up this afternoon?"

task ask_before_closing {
  run while @is_under_way

  await router.ask_before_leaving(leaving_question)
}

pub action leave() {
  skip if running

  if @is_under_way {
    playing.pause()
    is_sure = await dialog.confirm(
      leaving_question,
      detail: "You can't come back to it, or to your {if @activity is :making(_) { "list" } else { "plan" }}.",
      accept: "Give it up",
      decline: "Keep playing",
      is_destructive: true,
    )
    if not is_sure { return }
  }

  go_home()
}

fn go_home() {
  practice.stop()
  making.end()
  playing.end()
  acting.show_noon(practice_room())
}

pub fn make() {
  go_home()
  making.begin()
  start_at_the_top()
}

pub fn hand_over() {
  draft = making.draft else return
  if can_be_shared(draft.afternoon) {
    open(Round.from_friend(draft.afternoon), is_handed_over: true)
  }
}

pub fn start(day: Day) { open(Round(day, u32(Random.below(1_000_000)))) }

fn open(fresh: Round, is_handed_over: Bool = false) {
  go_home()
  playing.begin(fresh)
  @is_handed_over = is_handed_over
  start_at_the_top()
}

fn start_at_the_top() {
  @is_link_damaged = false
  @selected = :shoe
  Window.scroll("html", 0, 0)
}

pub action practice(spell: Spell) {
  restart if running

  await acting.perform_practice(spell)
}
