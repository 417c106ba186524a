// What the player is doing, and what each of their choices sets going.
import router
import ../rules/room { Room }
import ../rules/round { Phase, Round }
import ../rules/things { Spell, Thing }
import ../rules/week { Day }
import ./stage

const dusk = 6.0
const watching_pace = 2.6s
const practice_pace = 1.3s

// It's none while the player is practicing.
pub var round: Round? = none

// The thing whose page of the spellbook is open.
pub var selected = Thing.shoe

// The position of the spell that's being acted out, in the afternoon or in the plan.
pub var cue: Int? = none

pub live things: List<Thing> = @round?.day.things() else Thing.all

pub fn select(thing: Thing) { @selected = thing }

// A link can name an afternoon. It's then taken out of the address, so a reload doesn't replay it.
task follow_link {
  go_home()
  day = Day.from_name(router.query("day") else "") else return
  seed = u32.of((router.query("seed") else "").to_int() else -1) else return
  open(day, seed)
  router.replace("?")
}

pub fn go_home() {
  @round = none
  set_stage(
    Room().after(:turn(:box, true)).after(:turn(:cup, true)).after(:turn(:umbrella, true)),
    0,
  )
}

pub fn start(day: Day) { open(day, u32(Random.below(1_000_000))) }

fn open(day: Day, seed: u32) {
  fresh = Round(day, seed)
  set_stage(fresh.afternoon.noon(), 0)
  @round = fresh
  @selected = :shoe
}

// Stops whatever is being acted out, and shows this room instead.
fn set_stage(room: Room, hour: F64) {
  practice.stop()
  perform_afternoon.stop()
  @cue = none
  stage.show(room, hour)
}

fn move_on(from: Phase) -> Bool {
  if edit @round is some(current) { current.move_on(from) } else { false }
}

pub action practice(spell: Spell) {
  restart if running

  await stage.perform(spell, 0, practice_pace)
}

pub fn watch() {
  if move_on(:ready) { perform_afternoon() }
}

action perform_afternoon() {
  restart if running

  afternoon = (@round else return).afternoon
  for at, spell in afternoon.spells() {
    @cue = at
    await stage.perform(spell, dusk * F64(at + 1) / F64(afternoon.spells().size), watching_pace)
  }

  _ = move_on(:watching)
  set_stage(afternoon.dusk(), dusk)
}
