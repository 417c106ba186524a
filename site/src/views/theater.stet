// The room, and the line of words under it.
import ../rules/draft { Draft, Refusal }
import ../rules/round { Round }
import ../rules/words { describe, explain }
import ../scene/apprentice { Mood }
import ../scene/scene { Scene }
import ../state/game
import ../state/making
import ../state/stage

pub view Theater() {
  <div id="room" class="theater" class.can-pick={can_pick()}>
    <Scene frame={stage.frame} things={game.things} mood={mood()} on.pick={game.select(value)}/>
    <p id="caption" class="caption" role="status">
      if stage.frame.spell is some(spell) {
        <span>"{describe(spell)}."</span>
        if stage.frame.obstacle() is some(obstacle) {
          " "
          <strong>"Blocked! {explain(obstacle)}"</strong>
        }
      } else {
        {stillness()}
      }
    </p>
    if game.activity is :making(draft) and not draft.has_mischief_left() {
      <p class="all-done" role="alert">"There's no mischief left to do."</p>
    }
  </div>
}

// Whether the spellbook is out, so that a click on a thing turns to its page.
fn can_pick() -> Bool {
  :playing(round) = game.activity else return true
  round.phase == :planning
}

fn mood() -> Mood {
  :playing(round) = game.activity else return :eager
  match round.phase {
    :planning => :sheepish
    :reviewing => if round.is_won() { :delighted } else { :sheepish }
    else => :eager
  }
}

// What the caption says while no spell is being cast.
fn stillness() -> Text {
  match game.activity {
    :at_home => "This room is for practice. Pick a thing, and try a spell on it."
    :making(draft) => state_of_draft(draft)
    :playing(round) => state_of_round(round)
  }
}

fn state_of_round(round: Round) -> Text {
  match round.phase {
    :ready => "Noon on {round.day()?.title else "a friend's afternoon"}. This is how the room has to end up."
    :reviewing if round.is_won() => "Noon again, and everything is exactly as it was."
    :reviewing => "This is the room as your plan leaves it."
    else => {
      last = round.lines.last() else return "Six o'clock. Oh dear. How did it all go?"
      "Your plan ends with step {round.lines.size}: {describe(last.spell)}."
    }
  }
}

fn state_of_draft(draft: Draft) -> Text {
  if making.refusal is some(refusal) and explain_refusal(refusal) is some(words) { return words }
  if draft.is_arranging {
    return "Arrange the room as you want it at noon, and then start the clock."
  }

  last =
    draft.spells().last() else return "It's noon, and the clock is going. Choose your first spell."
  "Your afternoon ends with spell {draft.spells().size}: {describe(last)}."
}

// It's none for a new spell that's blocked, which is acted out and captioned as any blocked one is.
fn explain_refusal(refusal: Refusal) -> Text? {
  match refusal {
    :blocked(none, _) => none
    :blocked(some(at), obstacle) => "That would block spell {at + 1}: “{explain(obstacle)}”"
    :takes_back(none, earlier) => "That would take back spell {earlier + 1}."
    :takes_back(some(at), earlier) =>
      "That would make spell {at + 1} take back spell {earlier + 1}."
  }
}
