import ./room { practice_room }
import ./samples {
  Recipe, all_the_mischief, draft_of, every_spell, finished_draft, hidden_cat, light, open_box, tie,
  untie,
}

test "arranging records nothing, and refuses only what's impossible" {
  var draft = Draft(practice_room())
  for spell in hidden_cat.arranging { expect draft.choose(spell) is none }
  expect draft.choose(:turn(:cat, true)) == :impossible
  draft.start_clock()
  expect draft.spells().is_empty() and draft.afternoon.noon().holder(:cat) == :box

  // Shutting the box was part of noon, so opening it takes nothing back.
  expect draft.choose(open_box) is none and draft.spells() == [open_box]
}

test "a refused spell says why, and isn't listed" {
  var draft = draft_of(Recipe { spells: [tie, light] })
  expect draft.choose(untie) == :takes_back(0)
  expect draft.choose(light.opposite()) == :takes_back(1)
  expect draft.choose(:put_in(:cup, :box)) == :impossible
  expect draft.spells() == [tie, light]
}

test "rubbing out a spell puts the room back, and uncovers the spell before" {
  spells: List<Spell> = [:turn(:basket, true), :put_in(:wool, :basket), :turn(:basket, false)]
  var draft = draft_of(Recipe { spells })
  draft.rub_out()
  expect draft.spells() == spells[..2]
  expect draft.room().is_on(:basket) and draft.room().holder(:wool) == :basket
  expect draft.choose(:take_out(:wool, :basket)) == :takes_back(1)
}

test "noon can only be changed while the list is empty" {
  var draft = draft_of(Recipe { arranging: [light], spells: [tie] })
  draft.change_noon()
  expect not draft.is_arranging
  for _ in 0..2 { draft.rub_out() }
  draft.change_noon()
  expect draft.is_arranging and draft.room() == practice_room().after(light)
}

test "the mischief runs out after the last of the longest afternoon's 18 spells" {
  var draft = draft_of(all_the_mischief)
  expect draft.spells().size == 18 and not draft.has_mischief_left()
  for _ in 0..18 {
    draft.rub_out()
    expect draft.has_mischief_left()
  }
}

test "when the mischief has run out, Pip couldn't go on either" (seed: u32) {
  afternoon = finished_draft(seed).afternoon
  expect not every_spell.any(spell => afternoon.accepts(spell))
  expect afternoon.is_undone_by(afternoon.undoing())
}
