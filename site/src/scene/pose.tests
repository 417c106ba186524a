import ../rules/room { Room }
import ../rules/timeline { play }

test "a thing has ducked wholly into its container by the time that it's hidden" {
  for container in Thing.all {
    for thing in Thing.all.filter(it => it.fits_in(container)) {
      room = play(Room(), [:turn(container, true), :put_in(thing, container)]).end()
      peeping = pose(thing, Frame { before: room })
      expect not peeping.is_hidden and peeping.at.x == home(container).x

      shut = pose(thing, Frame { before: room, spell: :turn(container, false), progress: 1 })
      top = shut.at.y - extent(thing).height * shut.scale
      expect shut.is_hidden and top >= home(container).y - rim_height(container)
      expect extent(thing).width * shut.scale < extent(container).width
    }
  }
}

test "a blocked spell moves nothing at any point" (thing: Thing, step: u8) {
  frame = Frame { before: Room(), spell: :put_in(thing, :trunk), progress: F64(step) / 255.0 }
  expect pose(thing, frame) == pose(thing, Frame { before: Room() })
}
