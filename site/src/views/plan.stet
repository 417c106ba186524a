// The player's plan: writing it, and seeing it acted out.
import icons { Icon }
import ../rules/round { Round }
import ../rules/things { Spell }
import ../state/acting
import ../state/playing
import ./spell_list { EmptyList, Row, SpellList, TickedList }
import ./watching { Progress }

pub fn write_down(spell: Spell) {
  playing.write(spell)
  spell_list.show_end()
}

pub view Plan(round: Round) {
  live list = spell_list.movable(
    round.lines.map(line => Row { id: line.id, spell: line.spell }),
    on.move: playing.reorder(value),
  )

  <hgroup>
    <h2>"Your plan"</h2>
    <p>"Pip cast {round.spell_count()} spells. You've written {round.lines.size}."</p>
  </hgroup>
  if round.lines.is_empty() {
    <EmptyList
      class="no-steps"
      hint="Pick a thing from the spellbook, and choose the opposite of what Pip did to it. The last spell is a good place to start."
    />
  } else {
    <SpellList
      list={@list}
      label="Your plan"
      noun="step"
      on.strike_out={playing.strike_out(value)}
    />
  }
  <button
    class="primary grand"
    disabled={round.lines.is_empty() or @list.is_moving}
    on.click={playing.move_on(:planning)}
  >
    <Icon name={icons.wand_sparkles}/>
    "Cast the plan"
  </button>
}

pub view CastingControls(round: Round) {
  <Progress count={round.lines.size}>
    <button autofocus on.click={playing.move_on(:casting)}>
      <Icon name={icons.fast_forward}/>
      "Skip to the end"
    </button>
  </Progress>
}

pub view PlanInProgress(round: Round) {
  <hgroup>
    <h2>"Your plan"</h2>
    <p>"Pip does exactly what you wrote."</p>
  </hgroup>
  <TickedList attempt={round.attempt()} cue={acting.cue}/>
}
