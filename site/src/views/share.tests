import test_tabs
import ../player { cast, choose, open_game, room_seen, snuff, watch }

test "a friend who follows the link gets the same afternoon" with test_tabs {
  set_time_limit(120s)
  tab = open_game()
  tab.click("Tuesday, 4 spells, 0 of 3 stars")
  noon = room_seen(tab)
  spells = watch(tab)
  choose(tab, snuff)
  cast(tab)
  tab.click("Dare a friend")
  expect tab.is_visible("Copied a link to this very afternoon.")

  link = tab.copied() else ""
  expect link.starts_with("http")
  friend = open_game("/?{link.cut('?').1 else ""}")
  expect room_seen(friend) == noon and watch(friend) == spells
}
