import ./samples {
  afternoon_of, drain, fill, open_box, shoe_and_cup, shoe_in, shoe_out, shut_box, tie, untie,
}

test "the opposites in reverse order undo an afternoon" {
  expect shoe_and_cup().undoing() == [open_box, shoe_out, drain, shut_box, untie]
  expect shoe_and_cup().is_undone_by([open_box, shoe_out, drain, shut_box, untie])
}

test "so does any other order that restores the room" {
  expect shoe_and_cup().is_undone_by([drain, open_box, shoe_out, untie, shut_box])
  expect shoe_and_cup()
    .is_undone_by([open_box, drain, shut_box, open_box, shoe_out, shut_box, untie])
}

test "the right spells in a wrong order don't" {
  expect not shoe_and_cup().is_undone_by([drain, open_box, untie, shoe_out, shut_box])
}

test "a plan that passes through noon and carries on doesn't win" {
  expect not shoe_and_cup().is_undone_by(shoe_and_cup().undoing() + [fill])
}

test "a blocked spell is skipped, and the plan can still win" {
  plan = [untie, open_box, shoe_out, drain, shut_box, untie]
  expect shoe_and_cup().attempt(plan).obstacle(0) == :inside(:shoe, :box)
  expect shoe_and_cup().is_undone_by(plan)
}

test "the apprentice can't take a spell back, even after doing something else" {
  expect not afternoon_of([tie]).accepts(untie)
  expect not afternoon_of([open_box, tie, fill]).accepts(untie)
  expect not afternoon_of([tie]).accepts(shoe_in)
}

test "shutting a box doesn't take back opening it, once something has gone in" {
  expect not afternoon_of([tie, open_box]).accepts(shut_box)
  expect afternoon_of([open_box, shoe_in]).accepts(shut_box)
}

test "a spell takes back its opposite only if nothing since has touched the same things" {
  expect cancelled_by(untie, [open_box, tie, fill]) == 1
  expect cancelled_by(untie, [tie, open_box, shoe_in]) is none
  expect cancelled_by(shoe_in, [shoe_out, shut_box]) is none
  expect cancelled_by(untie, []) is none
}
