// Whether the player is at home, making an afternoon or playing one, and the ways between those.
import ../rules/code { can_be_shared }
import ../rules/draft { Draft }
import ../rules/room { practice_room }
import ../rules/round { Round }
import ../rules/things { Spell, Thing }
import ../rules/week { Day }
import ./acting
import ./making
import ./playing

// Home is the first screen, whose room is for practice.
pub type Activity = at_home | making(draft: Draft) | playing(round: Round)

// A round and a draft never go on at once, since each is begun by way of `go_home`.
pub live activity: Activity = match (playing.round, making.draft) {
  (some(round), _) => :playing(round)
  (none, some(draft)) => :making(draft)
  (none, none) => :at_home
}

pub live is_at_home = @activity is :at_home

// A round that a maker handed over may be the only copy of its afternoon.
pub var is_handed_over = false

// The thing whose page of the spellbook is open.
pub var selected = Thing.shoe

pub live things: List<Thing> = playing.round?.day()?.things() else Thing.all

pub fn select(thing: Thing) { @selected = thing }

pub fn go_home() {
  practice.stop()
  making.end()
  playing.end()
  acting.show_noon(practice_room())
}

pub fn make() {
  go_home()
  making.begin()
  start_at_the_top()
}

pub fn hand_over() {
  draft = making.draft else return
  if can_be_shared(draft.afternoon) {
    open(Round.from_friend(draft.afternoon), is_handed_over: true)
  }
}

pub fn start(day: Day) { open(Round(day, u32(Random.below(1_000_000)))) }

pub fn open(fresh: Round, is_handed_over: Bool = false) {
  go_home()
  playing.begin(fresh)
  @is_handed_over = is_handed_over
  start_at_the_top()
}

fn start_at_the_top() {
  @selected = :shoe
  Window.scroll("html", 0, 0)
}

pub action practice(spell: Spell) {
  restart if running

  await acting.perform_practice(spell)
}
