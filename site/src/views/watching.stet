// The first look at the room, and the afternoon itself.
import icons { Icon }
import ../rules/round { Round }
import ../rules/words { describe }
import ../scene/picture { SpellPicture }
import ../state/acting
import ../state/playing
import ../state/stage
import ./sight { KeepInSight }

pub view ReadyControls(round: Round) {
  <div class="prompt">
    <p>"Pip is about to cast {round.spell_count()} spells, and you'll only see them once."</p>
    <button class="gold grand" autofocus on.click={playing.move_on(:ready)}>
      <Icon name={icons.eye}/>
      "Watch the afternoon"
    </button>
  </div>
}

pub view WatchingControls(round: Round) {
  <Progress count={round.spell_count()}>
    <button autofocus on.click={stage.set_paused(not stage.is_paused)}>
      <Icon name={if stage.is_paused { icons.play } else { icons.pause }}/>
      if stage.is_paused { "Go on" } else { "Pause" }
    </button>
  </Progress>
}

// How far through `count` spells the room has got.
pub view Progress(count: Int, children: view()) {
  number = (acting.cue else 0) + 1

  <div class="progress">
    <span>"Spell {number} of {count}"</span>
    <progress
      aria-label="Spells cast"
      max={count}
      value={F64(number - 1) + stage.frame.progress}
    ></progress>
    children()
  </div>
}

// Each spell is written down as it's cast, and is gone by the time that the next one comes.
pub view VanishingInk(round: Round) {
  <hgroup>
    <h2>"{round.day()?.title else "A friend's"} afternoon"</h2>
    <p>"Pip writes each spell down. Sadly, it's vanishing ink."</p>
  </hgroup>
  <ol class="ink">
    for at, spell in round.afternoon.spells() key at {
      <li aria-current={if acting.cue == at { "step" } else { none }}>
        <span class="number-tag">{at + 1}</span>
        if acting.cue == at {
          <SpellPicture spell={spell}/>
          <b>{describe(spell)}</b>
        } else if at < (acting.cue else 0) {
          <span class="smudge" role="img" aria-label="Faded"></span>
        }
      </li>
    }
  </ol>
  <KeepInSight row=".ink [aria-current]" cue={acting.cue}/>
}
