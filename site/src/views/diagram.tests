import test_tabs { BrowserTab, css, wait }
import ../player {
  candle_win, caption, cast, hour_hand, plan_for, plan_for_candle, room_seen, verdict,
}
import ../rules/samples {
  candle_in, drain, fill, open_box, shoe_in, shut_box, snuff, tie, unwind, wind, wool_in,
}
import ../rules/things { Spell }

with test_tabs

// The cup is full all afternoon. The wool is forgotten, and the candle goes in before it's snuffed.
fn muddled() -> BrowserTab {
  tab = plan_for_candle([
    open_box,
    candle_in,
    snuff,
    shut_box,
    :turn(:cup, false),
    :turn(:cup, false),
  ])
  cast(tab)
  tab
}

fn in_row(row: Int, selector: Str) -> Text { css(".steps li:nth-child({row}) {selector}") }

// For each of the five rows, whether this half of the thread is drawn as binding.
fn taut(tab: BrowserTab, thing: Str, half: Str) -> List<Int> {
  List.filled_by(5, row => tab.count(in_row(row + 1, "[data-thread={thing}] .{half}.taut")))
}

test "each step says whether it was undone, blocked, out of turn or missing" {
  tab = muddled()
  expect tab.texts(css(".steps .note")) == [
    "Open the box Your step 1.",
    "Snuff the candle Your step 3.",
    "Put the candle in the box Your step 2 was blocked. The candle is lit, and would start a fire.",
    "Shut the box Your step 4 came out of turn.",
    "Unwind the wool Missing from your plan.",
  ]
  expect tab.texts(css(".steps .blocked b")) == ["Put the candle in the box"]
  expect tab.texts(css(".steps .missing b")) == ["Unwind the wool"]
  expect tab.texts(css(".key li"))
    == ["2 undone", "1 blocked", "1 out of turn", "0 spoiled", "1 missing"]
}

// All three of Pip's steps are here in order, but the shoe has been slipped into the box.
fn spoiled() -> BrowserTab {
  tab = plan_for("/?day=monday&seed=1", [:take_out(:cup, :box), shoe_in, shut_box, wind])
  cast(tab)
  tab
}

test "a step that shuts a mess in is called spoiled, and its order isn't blamed" {
  tab = spoiled()
  expect tab.texts(css(".steps .spoiled .note"))
    == ["Shut the box Your step 3 was in order, but an earlier mess spoiled it."]
  expect tab.texts(css(".extras li")) == ["Put the shoe in the box Your step 2 made a new mess."]
  expect tab.texts(css(".key li"))
    == ["2 undone", "0 blocked", "0 out of turn", "1 spoiled", "0 missing"]
  expect tab.attribute(css(".steps .spoiled .knot .glyph"), "d")
    == tab.attribute(css(".key .spoiled .glyph"), "d")
}

test "a step is spoiled, and not out of turn, if a mess blocked the one before it" {
  tab = plan_for_candle([unwind, snuff, open_box, wool_in, candle_in, shut_box])
  cast(tab)
  expect tab.texts(css(".extras small")) == ["Your step 4 made a new mess."]
  expect tab.texts(css(".steps li:not(.undone) small")) == [
    "Your step 5 was blocked. The wool is already in the box.",
    "Your step 6 was in order, but an earlier mess spoiled it.",
  ]
  expect tab.texts(css(".key li"))
    == ["3 undone", "1 blocked", "0 out of turn", "1 spoiled", "0 missing"]
}

test "a step can be spoiled by a mess that's on another thread" {
  tab = plan_for("/?day=monday&seed=105", [fill, :put_in(:cup, :box), shut_box, tie])
  cast(tab)
  expect tab.texts(css(".extras small")) == ["Your step 1 made a new mess."]
  expect tab.texts(css(".steps li:not(.undone) small")) == [
    "Your step 2 was blocked. The cup is full, and would spill.",
    "Your step 3 was in order, but an earlier mess spoiled it.",
  ]
  expect tab.texts(css(".key li"))
    == ["1 undone", "1 blocked", "0 out of turn", "1 spoiled", "0 missing"]
}

test "a step is out of turn if what it waits for was missing or out of order, mess or no mess" {
  plans: List<List<Spell>> = [
    [unwind, open_box, candle_in, shut_box],
    [open_box, candle_in, snuff, shut_box],
    [unwind, snuff, open_box, wool_in, shut_box, candle_in],
  ]
  tab = plan_for_candle(each([], [drain]) + each(plans))
  cast(tab)
  expect tab.texts(css(".steps .mistimed b")) == ["Shut the box"]
}

test "a step that's tried twice goes by its first try, and the key counts only the needed steps" {
  tab = plan_for_candle([shut_box, unwind, snuff, open_box, wool_in, candle_in, shut_box])
  cast(tab)
  expect tab.texts(css(".steps .note")).last()
    == "Shut the box Your step 1 was blocked. The box is already shut."
  expect tab.texts(css(".extras small"))
    == ["Your step 5 made a new mess.", "Your step 7 made a new mess."]
  expect tab.texts(css(".key li"))
    == ["3 undone", "2 blocked", "0 out of turn", "0 spoiled", "0 missing"]
}

test "each knot has the same sign as its entry in the key" {
  tab = muddled()
  knots = List.filled_by(5, row => tab.attribute(in_row(row + 1, ".knot .glyph"), "d"))
  key = List.filled_by(5, at => tab.attribute(css(".key li:nth-child({at + 1}) .glyph"), "d"))
  expect knots == [key[0], key[0], key[1], key[2], key[4]] and Set.of(key).size == 5
}

test "spells that the afternoon didn't call for are listed apart" {
  expect muddled().texts(css(".extras li")) == [
    "Empty the cup Your step 5 made a new mess.",
    "Empty the cup Your step 6 was blocked. The cup is already empty.",
  ]
}

// The cup is emptied and filled again, with a blocked step and a lasting mess in between.
test "two steps that cancel out are told apart from a mess, each under its own number" {
  tab = plan_for_candle([snuff, drain, snuff, :turn(:basket, false), fill, unwind])
  cast(tab)
  expect tab.texts(css(".extras li")) == [
    "Empty the cup Your step 2 and another canceled out.",
    "Snuff the candle Your step 3 was blocked. The candle is already unlit.",
    "Shut the basket Your step 4 made a new mess.",
    "Fill the cup Your step 5 and another canceled out.",
  ]
  expect tab.texts(css(".extras .mistake b")) == ["Snuff the candle", "Shut the basket"]
  expect List.filled_by(
    4,
    at => tab.attribute(css(".extras li:nth-child({at + 1}) .replay"), "aria-label") else "",
  ) == ["Replay step 2", "Replay step 3", "Replay step 4", "Replay step 5"]
  expect tab.texts(css(".key li"))
    == ["2 undone", "0 blocked", "0 out of turn", "0 spoiled", "3 missing"]
}

test "a step that came too soon is out of turn, even if it was taken back" {
  tab = plan_for_candle([open_box, shut_box, open_box])
  cast(tab)
  expect tab.texts(css(".steps .mistimed .note")) == ["Shut the box Your step 2 came out of turn."]
  expect tab.texts(css(".extras li")) == ["Open the box Your step 3 and another canceled out."]
}

test "a thread is drawn thick from its first step to its last" {
  tab = muddled()
  expect taut(tab, "box", "below") == [1, 1, 1, 0, 0]
    and taut(tab, "box", "above") == [0, 1, 1, 1, 0]
  expect taut(tab, "candle", "below") == [0, 1, 0, 0, 0]
    and taut(tab, "candle", "above") == [0, 0, 1, 0, 0]
  expect taut(tab, "wool", "below") == [0, 0, 0, 0, 0]
    and taut(tab, "wool", "above") == [0, 0, 0, 0, 0]
}

test "each knot is on its own thing's thread, under that thing's picture" {
  tab = muddled()
  spools = List.filled_by(
    3,
    at => tab.attribute(css(".spools > :nth-child({at + 1})"), "data-spool") else "",
  )
  expect spools == ["box", "candle", "wool"]
  knots = List.filled_by(5, row => tab.attribute(in_row(row + 1, ".knot"), "x") else "")
  expect knots == ["16.7%", "50.0%", "50.0%", "16.7%", "83.3%"]
  expect tab.attribute(in_row(3, ".hitch"), "cx") == "16.7%" and tab.count(css(".hitch")) == 1
  expect ["x1", "x2"].map(end => tab.attribute(in_row(3, ".bridge"), end) else "")
    == ["50.0%", "16.7%"]
  for (thing, x) in [("box", "16.7%"), ("candle", "50.0%"), ("wool", "83.3%")] {
    expect tab.count(css("[data-thread={thing}] line[x1='{x}'][x2='{x}']")) == 10
  }

  for (thing, part) in [("box", ".lid"), ("candle", ".flame"), ("wool", ".ball")] {
    expect tab.count(css("[data-spool={thing}] {part}")) == 1
  }
}

test "a clean win is drawn in the player's order, with nothing left over" {
  tab = plan_for_candle(candle_win)
  cast(tab)
  expect tab.texts(css(".steps .undone b")) == [
    "Unwind the wool",
    "Open the box",
    "Snuff the candle",
    "Put the candle in the box",
    "Shut the box",
  ]
  expect tab.count(css(".extras")) == 0
}

test "a step is replayed in the room as it found it, and then the outcome comes back" {
  tab = muddled()
  outcome = room_seen(tab)
  tab.click("Replay step 2")
  wait(2s)
  expect caption(tab).starts_with("Put the candle in the box. Blocked!")
  expect room_seen(tab).contains("The candle is lit. The box is open.")
  wait(5s)
  expect room_seen(tab) == outcome and caption(tab) == "This is the room as your plan leaves it."
}

test "being shown how takes the room back to noon, but isn't a win" {
  tab = muddled()
  tab.click("Show me how")
  wait(4s)
  expect tab.texts(css(".steps [aria-current] b")) == ["Put the candle in the box"]
  expect caption(tab) == "Put the candle in the box."
  wait(5.5s)
  expect hour_hand(tab) == "rotate(0.0)" and room_seen(tab).contains("The wool is unwound.")
  wait(5s)
  expect verdict(tab).starts_with("Not quite") and room_seen(tab).contains("The wool is wound.")
}

test "mending in the middle of a replay stops it" {
  for button in ["Show me how", "Replay step 1"] {
    tab = muddled()
    tab.click(button)
    wait(1s)
    tab.click("Mend the plan")
    for _ in 0..20 {
      wait(1s)
      expect hour_hand(tab) == "rotate(180.0)" and room_seen(tab).contains("The candle is lit.")
    }
  }
}

test "a replay stops the demonstration, and the demonstration stops a replay" {
  tab = muddled()
  tab.click("Show me how")
  wait(1s)
  tab.click("Replay step 6")
  for _ in 0..4 {
    wait(1s)
    expect caption(tab) == "Empty the cup. Blocked! The cup is already empty."
    expect tab.count(css(".steps [aria-current]")) == 0
  }

  tab.click("Show me how")
  wait(9.5s)
  expect caption(tab) == "Unwind the wool." and hour_hand(tab) == "rotate(0.0)"
}
