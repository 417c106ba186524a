// The things in the room, and the spells that can be cast on them.

// Each thing is either on or off: tied or untied, full or empty, open or shut. It fits inside
// anything of a larger size, so those of size 0 hold nothing. Some can only be put away while
// they're off, as a full cup would spill.
pub table Thing | size: Int | packs_while_on: Bool {
  shoe          | 0         | true
  wool          | 0         | true
  cup           | 0         | false
  candle        | 0         | false
  umbrella      | 0         | false
  cat           | 0         | false
  box           | 1         | false
  basket        | 2         | false
  trunk         | 3         | false
}

pub fn Thing.is_container(self) -> Bool { @size > 0 }

pub fn Thing.fits_in(self, container: Thing) -> Bool { @size < container.size }

// The table says what the help does.
pub proof fn what_can_be_put_away(thing: Thing, container: Thing) {
  claim thing.packs_while_on == (thing is :shoe | :wool)
  claim thing.fits_in(container) == match container {
    :box => thing is not :box | :basket | :trunk
    :basket => thing is not :basket | :trunk
    :trunk => thing != :trunk
    else => false
  }
}

pub type Spell =
  | turn(thing: Thing, is_on: Bool)
  | put_in(thing: Thing, container: Thing)
  | take_out(thing: Thing, container: Thing)

pub fn Spell.opposite(self) -> Spell {
  match self {
    :turn(thing, is_on) => :turn(thing, not is_on)
    :put_in(thing, container) => :take_out(thing, container)
    :take_out(thing, container) => :put_in(thing, container)
  }
}

// The one thing that this spell changes.
pub fn Spell.subject(self) -> Thing {
  match self {
    :turn(thing, _) | :put_in(thing, _) | :take_out(thing, _) => thing
  }
}

pub fn Spell.container(self) -> Thing? {
  match self {
    :turn(_, _) => none
    :put_in(_, container) | :take_out(_, container) => container
  }
}

pub fn Spell.touches(self, thing: Thing) -> Bool { @subject() == thing or @container() == thing }

// The order of two spells matters only if they touch the same thing.
pub fn Spell.depends_on(self, other: Spell) -> Bool {
  other.touches(@subject()) or (@container() is some(container) and other.touches(container))
}

// The spells for one thing in a room that has `things`. Each is followed by its opposite.
pub fn spells_for(thing: Thing, things: [Thing]) -> List<Spell> {
  claim every spell: Spell {
    result.has(spell) == (spell.subject() == thing and is_possible(spell, things))
  }

  var spells: List<Spell> = [:turn(thing, true), :turn(thing, false)]
  for container in things {
    if thing.fits_in(container) {
      spells.push(:put_in(thing, container))
      spells.push(:take_out(thing, container))
    }
  }

  spells
}

// Whether the room has any container that this spell needs, and the thing fits in it.
pub spec fn is_possible(spell: Spell, things: [Thing]) -> Bool {
  if spell.container() is some(container) {
    things.has(container) and spell.subject().fits_in(container)
  }
}
