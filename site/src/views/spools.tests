// The pictures over the diagram's threads.
import test_tabs { css }
import ../player { cast, plan_for }
import ../rules/code { encode }
import ../rules/samples { Recipe, draft_of, snuff }
import ../rules/room { practice_room }
import ../rules/things { Spell, Thing }

test "each picture is over its thread and clear of the rest, on any screen" with test_tabs {
  set_time_limit(120s)
  count = each(3, 4, 5, 9)
  spells = Thing.all[..count].map(thing => Spell.turn(thing, not practice_room().is_on(thing)))
  tab = plan_for("/?made={encode(draft_of(Recipe { spells }).afternoon)}", [snuff])
  cast(tab)
  for width in [260, 320, 390, 1024, 1280] {
    tab.resize(width, 800)
    pictures = tab.bounding_boxes(css(".spools .picture"))
    threads = tab.bounding_boxes(css(".steps li:first-child .above"))
    expect pictures.size == count and pictures[0].x >= tab.bounding_box(css(".diagram")).x
    expect not tab.overflows_horizontally(css("html"))
      and not tab.overflows_horizontally(css(".diagram"))
    for at, picture in pictures {
      expect picture.width >= 24.0
      expect (picture.x + picture.width / 2.0 - threads[at].x).abs() < 2.0
      for earlier in pictures[..at] {
        expect max(picture.x - earlier.x, (picture.y - earlier.y).abs()) >= picture.width + 4.0
      }
    }
  }
}
