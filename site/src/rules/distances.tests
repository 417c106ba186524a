import ./samples { drain, open_box, shoe_and_cup, untie }

test "the distance from noon falls with each step undone, and rises with each stray" {
  attempt = shoe_and_cup().attempt([drain, untie, :turn(:wool, true), open_box])
  expect distances(shoe_and_cup(), attempt) == [5, 4, 4, 5, 4]
}
