// What the player is doing, and what each of their choices sets going.
import router
import extra/sortable
import ../rules/review { distances }
import ../rules/room { Room }
import ../rules/round { Phase, Round }
import ../rules/things { Spell, Thing }
import ../rules/week { Day }
import ./stage

const dusk = 6.0
const nightfall = 7.0
const watching_pace = 2.6s
const casting_pace = 1.5s
const blocked_pace = 3s
const practice_pace = 1.3s

// It's none while the player is practicing.
pub var round: Round? = none

// The thing whose page of the spellbook is open.
pub var selected = Thing.shoe

// The position of the spell that's being acted out, in the afternoon or in the plan.
pub var cue: Int? = none

pub live things: List<Thing> = @round?.day.things() else Thing.all

pub fn select(thing: Thing) { @selected = thing }

// A link can name an afternoon. It's then taken out of the address, so a reload doesn't replay it.
task follow_link {
  go_home()
  day = Day.from_name(router.query("day") else "") else return
  seed = u32.of((router.query("seed") else "").to_int() else -1) else return
  open(day, seed)
  router.replace("?")
}

pub fn go_home() {
  @round = none
  set_stage(
    Room().after(:turn(:box, true)).after(:turn(:cup, true)).after(:turn(:umbrella, true)),
    0,
  )
}

pub fn start(day: Day) { open(day, u32(Random.below(1_000_000))) }

fn open(day: Day, seed: u32) {
  fresh = Round(day, seed)
  set_stage(fresh.afternoon.noon(), 0)
  @round = fresh
  @selected = :shoe
}

// Stops whatever is being acted out, and shows this room instead.
fn set_stage(room: Room, hour: F64) {
  practice.stop()
  perform_afternoon.stop()
  perform_plan.stop()
  @cue = none
  stage.show(room, hour)
}

fn move_on(from: Phase) -> Bool {
  if edit @round is some(current) { current.move_on(from) } else { false }
}

pub action practice(spell: Spell) {
  restart if running

  await stage.perform(spell, 0, practice_pace)
}

pub fn watch() {
  if move_on(:ready) { perform_afternoon() }
}

action perform_afternoon() {
  restart if running

  afternoon = (@round else return).afternoon
  for at, spell in afternoon.spells() {
    @cue = at
    await stage.perform(spell, dusk * F64(at + 1) / F64(afternoon.spells().size), watching_pace)
  }

  _ = move_on(:watching)
  set_stage(afternoon.dusk(), dusk)
}

pub fn write(spell: Spell) {
  if edit @round is some(current) { current.write(spell) }
}

pub fn strike_out(id: Int) {
  if edit @round is some(current) { current.revise(current.lines.filter(line => line.id != id)) }
}

pub fn reorder(move: sortable.Move<Int>) {
  if edit @round is some(current) {
    var lines = copy current.lines
    move.apply(edit lines, line => line.id)
    current.revise(lines)
  }
}

pub fn cast() {
  if move_on(:planning) { perform_plan() }
}

action perform_plan() {
  restart if running

  current = @round else return
  attempt = current.attempt()
  hours = hours_of(current)
  for at, spell in attempt.spells {
    @cue = at
    pace = if attempt.obstacle(at) is none { casting_pace } else { blocked_pace }
    await stage.perform(spell, hours[at + 1], pace)
  }

  finish_casting()
}

// The clock goes back with each step that's undone, and on toward night with each stray spell.
fn hours_of(current: Round) -> List<F64> {
  distances(current.afternoon, current.attempt()).map(distance => {
    min(dusk * F64(distance) / F64(current.day.spell_count), nightfall)
  })
}

pub fn finish_casting() {
  if not move_on(:casting) { return }
  current = @round else return
  set_stage(current.attempt().end(), hours_of(current)[current.lines.size])
}

// Goes back to the room at dusk, with the plan as it was written.
pub fn mend() {
  if not move_on(:reviewing) { return }
  set_stage((@round else return).afternoon.dusk(), dusk)
}
