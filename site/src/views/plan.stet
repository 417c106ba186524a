// The player's plan: writing it, and seeing it acted out.
import icons { Icon }
import extra/sortable
import ../rules/round { Round }
import ../rules/things { Spell }
import ../rules/words { describe, explain }
import ../scene/picture { SpellPicture }
import ../state/acting
import ../state/game
import ./sight { KeepInSight }
import ./watching { Progress }

// Adds a step, and scrolls a long plan down to it.
pub action write_down(spell: Spell) {
  overlap if running

  game.write(spell)
  await next_draw()
  Window.scroll("lines", 0, 1_000_000)
}

pub view Plan(round: Round) {
  live board = sortable.board(
    [round.lines],
    line => line.id,
    line => describe(line.spell),
    on.move: game.reorder(value),
  )

  // A step isn't moved until it's put down, so meanwhile the order that shows isn't the plan's.
  is_moving = @board.planned is some(move) and move.to != move.from

  <hgroup>
    <h2>"Your plan"</h2>
    <p>"Pip cast {round.spell_count()} spells. You've written {round.lines.size}."</p>
  </hgroup>
  <div class="lines" id="lines">
    if round.lines.is_empty() {
      <p class="hint">
        "Pick a thing from the spellbook, and choose the opposite of what Pip did to it. The last spell is a good place to start."
      </p>
    } else {
      <sortable.Column board={@board} index={0} label="Your plan">
        view row(line) {
          at = round.lines.find_where(other => other.id == line.id)
            else panic("a row is a line of the plan")
          <div class="line">
            <Words at={at} spell={line.spell}/>
            <button
              class="ghost icon small"
              aria-label="Strike out step {at + 1}"
              on.click={game.strike_out(line.id)}
            >
              <Icon name={icons.x}/>
            </button>
          </div>
        }
      </sortable.Column>
    }
  </div>
  <button
    class="primary grand"
    disabled={round.lines.is_empty() or is_moving}
    on.click={game.move_on(:planning)}
  >
    <Icon name={icons.wand_sparkles}/>
    "Cast the plan"
  </button>
}

view Words(at: Int, spell: Spell) {
  <span class="number-tag">{at + 1}</span>
  <SpellPicture spell={spell}/>
  <span class="words">{describe(spell)}</span>
}

pub view CastingControls(round: Round) {
  <Progress count={round.lines.size}>
    <button autofocus on.click={game.move_on(:casting)}>
      <Icon name={icons.fast_forward}/>
      "Skip to the end"
    </button>
  </Progress>
}

// The plan, ticked off as far as the room has got.
pub view PlanInProgress(round: Round) {
  attempt = round.attempt()
  cue = acting.cue else 0

  <hgroup>
    <h2>"Your plan"</h2>
    <p>"Pip does exactly what you wrote."</p>
  </hgroup>
  <ol class="lines">
    for at, spell in attempt.spells key at {
      <li
        class="line acted"
        class.waiting={at > cue}
        aria-current={if at == cue { "step" } else { none }}
      >
        <Words at={at} spell={spell}/>
        if at >= cue { continue }
        if attempt.obstacle(at) is some(obstacle) {
          <span class="failed" role="img" aria-label="Blocked. {explain(obstacle)}">
            <Icon name={icons.ban}/>
          </span>
        } else {
          <span class="worked" role="img" aria-label="Cast"><Icon name={icons.check}/></span>
        }
      </li>
    }
  </ol>
  <KeepInSight row=".lines [aria-current]" cue={acting.cue}/>
}
