fn planning() -> Round {
  var round = Round(:wednesday, 7)
  expect round.move_on(:ready) and round.move_on(:watching)
  round
}

fn cast(edit round: Round, plan: [Spell]) {
  round.revise([])
  for spell in plan { round.write(spell) }
  expect round.move_on(:planning) and round.move_on(:casting)
}

test "a first try with nothing wasted earns three stars" {
  var round = planning()
  cast(edit round, round.afternoon.undoing())
  expect round.stars() == 3
}

test "a wasted spell costs a star" {
  var round = planning()
  plan = round.afternoon.undoing()
  cast(edit round, [plan[0]] + plan)
  expect round.stars() == 2
}

test "a plan that's mended after the diagram earns one" {
  var round = planning()
  plan = round.afternoon.undoing()
  cast(edit round, plan[1..])
  expect round.stars() == 0 and round.move_on(:reviewing)
  cast(edit round, plan)
  expect round.stars() == 1
}

test "no later try earns more than one, however many have failed" {
  var round = planning()
  plan = round.afternoon.undoing()
  for failures in 1..=5 {
    cast(edit round, plan[1..])
    expect round.tries == failures and round.move_on(:reviewing)
    var mended = copy round
    cast(edit mended, plan)
    expect mended.stars() == 1
  }
}

test "a button that's pressed twice counts one try" {
  var round = planning()
  expect round.move_on(:planning) and not round.move_on(:planning)
  expect round.phase == :casting and round.tries == 1
}

test "the plan can only be changed while it's being made" {
  var round = Round(:monday, 1)
  round.write(:turn(:cup, true))
  expect round.plan().is_empty()

  round = planning()
  cast(edit round, [:turn(:cup, true)])
  round.write(:turn(:shoe, true))
  round.revise([])
  expect round.plan() == [:turn(:cup, true)]
}
