// What the player is doing, and what each of their choices sets going.
import ../rules/room { Room }
import ../rules/things { Spell, Thing }
import ./stage

// The thing whose page of the spellbook is open.
pub var selected = Thing.shoe

pub live things: List<Thing> = Thing.all

pub fn select(thing: Thing) { @selected = thing }

task set_the_scene { stage.show(practice_room(), 0) }

fn practice_room() -> Room {
  Room().after(:turn(:box, true)).after(:turn(:cup, true)).after(:turn(:umbrella, true))
}

pub action practice(spell: Spell) {
  restart if running

  await stage.perform(spell, 0, 1.3s)
}
