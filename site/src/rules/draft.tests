import ./code { decode, encode }
import ./room { practice_room }
import ./samples {
  Recipe, all_the_mischief, boxed_shoe, draft_of, every_spell, finished_draft, hidden_cat, light,
  open_box, packed_wool, shoe_in, shut_box, tie, untie,
}

test "arranging records nothing, and refuses only what's impossible" {
  var draft = Draft(practice_room())
  for spell in hidden_cat.arranging { expect draft.choose(spell) is none }
  expect draft.choose(:turn(:cat, true)) == :blocked(none, :inside(:cat, :box))
  draft.start_clock()
  expect draft.spells().is_empty() and draft.afternoon.noon().holder(:cat) == :box

  // Shutting the box was part of noon, so opening it takes nothing back.
  expect draft.choose(open_box) is none and draft.spells() == [open_box]
}

test "a refused spell says why, and isn't listed" {
  var draft = draft_of(Recipe { spells: [tie, light] })
  expect draft.choose(untie) == :takes_back(none, 0)
  expect draft.choose(light.opposite()) == :takes_back(none, 1)
  expect draft.choose(:put_in(:cup, :box)) == :blocked(none, :left_on(:cup))
  expect draft.spells() == [tie, light]
}

test "rubbing out a spell puts the room back, and uncovers the spell before" {
  spells: List<Spell> = [:turn(:basket, true), :put_in(:wool, :basket), :turn(:basket, false)]
  var draft = draft_of(Recipe { spells })
  draft.rub_out()
  expect draft.spells() == spells[..2]
  expect draft.room().is_on(:basket) and draft.room().holder(:wool) == :basket
  expect draft.choose(:take_out(:wool, :basket)) == :takes_back(none, 1)
}

test "noon can only be changed while the list is empty" {
  var draft = draft_of(Recipe { arranging: [light], spells: [tie] })
  draft.change_noon()
  expect not draft.is_arranging
  for _ in 0..2 { draft.rub_out() }
  draft.change_noon()
  expect draft.is_arranging and draft.room() == practice_room().after(light)
}

test "the mischief runs out after the last of the longest afternoon's 18 spells" {
  var draft = draft_of(all_the_mischief)
  expect draft.spells().size == 18 and not draft.has_mischief_left()
  for _ in 0..18 {
    draft.rub_out()
    expect draft.has_mischief_left()
  }
}

test "when the mischief has run out, Pip couldn't go on either" (seed: u32) {
  afternoon = finished_draft(seed).afternoon
  expect not every_spell.any(spell => afternoon.accepts(spell))
  expect afternoon.is_undone_by(afternoon.undoing())
}

test "a tidied list is just what choosing those spells would have made" {
  spells: List<Spell> = each([light, tie, shoe_in, shut_box], [shoe_in, shut_box, light], [])
  var draft = draft_of(Recipe { ..boxed_shoe, arranging: [:turn(:cat, true)] })
  expect draft.revise(spells) is none
  expect draft == draft_of(Recipe { arranging: [:turn(:cat, true)], spells })
}

test "a change that spoils a spell is refused, and names it by the position that it still has" {
  [open, load, shut] = packed_wool.spells[..] else panic("it has three spells")
  before = draft_of(Recipe { spells: [light, open, tie, load, shut] })
  var draft = copy before
  expect draft.revise([light, tie, load, shut]) == :blocked(3, :shut(:basket))
  expect draft.revise([load, light, open, tie, shut]) == :blocked(3, :shut(:basket))
  expect draft.revise([shut, light, open, tie, load]) == :blocked(4, :already(:basket, false))
  expect draft.revise([light, open, tie, shut]) == :takes_back(4, 1)
  expect draft.revise([open, shut, light, tie, load]) == :takes_back(4, 1)
  expect draft == before
}

// Every list that one strike or one move could make of these spells.
fn tidyings(spells: [Spell]) -> List<List<Spell>> {
  var lists = List<List<Spell>>()
  for from, spell in spells {
    others = spells[..from] + spells[from + 1..]
    lists.push(others)
    for to in 0..=others.size { lists.push(others[..to] + [spell] + others[to..]) }
  }

  lists
}

test "a change is made just if Pip could have cast the new list, and can be passed on" (seed: u32) {
  before = finished_draft(seed)
  noon = before.afternoon.noon()
  for spells in tidyings(before.spells()) {
    var draft = copy before
    is_made = draft.revise(spells) is none
    expect is_made == (Afternoon.of(noon, spells) is not none)
    expect draft.spells() == if is_made { spells[..] } else { before.spells() }
    expect draft.afternoon.noon() == noon
    if not is_made { continue }
    expect decode(encode(draft.afternoon)) == draft.afternoon

    // A move changes only the way to dusk.
    expect (draft.room() == before.room()) == (spells.size == before.spells().size)
  }
}
