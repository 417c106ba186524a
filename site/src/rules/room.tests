import ./things { Spell, Thing }

fn room_after(spells: [Spell]) -> Room {
  var room = Room()
  for spell in spells {
    expect room.allows(spell)
    room = room.after(spell)
  }

  room
}

const shoe_in_open_box: List<Spell> = [:turn(:shoe, true), :turn(:box, true), :put_in(:shoe, :box)]

test "a shoe must leave its box before it can be untied" {
  room = room_after(shoe_in_open_box)
  expect room.obstacle(:turn(:shoe, false)) == :inside(:shoe, :box)
  expect room.after(:turn(:shoe, false)) == room
  expect not room.after(:take_out(:shoe, :box)).after(:turn(:shoe, false)).is_on(:shoe)
}

test "nothing goes in or out of a shut container" {
  room = room_after(shoe_in_open_box + [:turn(:box, false)])
  expect room.obstacle(:take_out(:shoe, :box)) == :shut(:box)
  expect room.obstacle(:put_in(:cup, :basket)) == :shut(:basket)
}

test "a container holds one thing, which has to be smaller" {
  room = room_after(shoe_in_open_box)
  expect room.obstacle(:put_in(:cup, :box)) == :occupied(:box, :shoe)
  expect room.obstacle(:put_in(:basket, :box)) == :too_big(:basket, :box)
  expect room.obstacle(:put_in(:box, :box)) == :too_big(:box, :box)
  expect room.obstacle(:put_in(:cup, :shoe)) == :too_big(:cup, :shoe)
}

test "a box that's been put away keeps what's in it, out of reach" {
  room =
    room_after(shoe_in_open_box + [:turn(:box, false), :turn(:trunk, true), :put_in(:box, :trunk)])
  expect room.occupant(:trunk) == :box and room.occupant(:box) == :shoe
  expect room.obstacle(:take_out(:shoe, :box)) == :inside(:box, :trunk)
  expect room.obstacle(:take_out(:shoe, :trunk)) == :not_there(:shoe, :trunk)
  expect room.obstacle(:turn(:box, true)) == :inside(:box, :trunk)
}

test "only the shoe and the wool can be put away while they're on" {
  packed = Thing.all.filter(thing => {
    Room().after(:turn(:trunk, true)).after(:turn(thing, true)).allows(:put_in(thing, :trunk))
  })

  expect packed == [:shoe, :wool]
}

test "a spell with nothing to do is impossible" {
  expect Room().obstacle(:turn(:cup, false)) == :already(:cup, false)
}
