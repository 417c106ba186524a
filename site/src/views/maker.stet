// The scroll while an afternoon is being made.
import icons { Icon }
import ../rules/afternoon { Afternoon }
import ../rules/draft { Draft }
import ../rules/words { describe }
import ../scene/picture { SpellPicture }
import ../state/game
import ../state/making
import ./sight { KeepInSight }

pub view MakeButton() {
  <button on.click={game.make()}><Icon name={icons.feather}/>"Make an afternoon"</button>
}

pub view Maker(draft: Draft) {
  if draft.is_arranging { <Arranging/> } else { <Listing afternoon={draft.afternoon}/> }
}

view Arranging() {
  <hgroup>
    <h2>"Arrange noon"</h2>
    <p>"This is the room that your friend has to get back to. No spell is written down yet."</p>
  </hgroup>
  <button class="primary grand" on.click={making.start_clock()}>
    <Icon name={icons.clock}/>
    "Start the clock"
  </button>
}

// The buttons are above the list, so that they stay put as it grows and shrinks.
view Listing(afternoon: Afternoon) {
  count = afternoon.spells().size

  <hgroup>
    <h2>"Your afternoon"</h2>
    <p>"You've cast {count.with_noun("spell", "spells")}."</p>
  </hgroup>
  <div class="tools">
    <button class="rub-out" disabled={count == 0} on.click={making.rub_out()}>
      <Icon name={icons.eraser}/>
      "Rub out the last spell"
    </button>
  </div>
  if count == 0 {
    <div class="blank">
      <p>"Each spell that you choose now is written down here."</p>
      <button on.click={making.change_noon()}><Icon name={icons.sun}/>"Change noon"</button>
    </div>
  } else {
    <ol class="listed" aria-label="Your afternoon">
      for at, spell in afternoon.spells() key at {
        <li>
          <span class="number-tag">{at + 1}</span>
          <SpellPicture spell={spell}/>
          <span class="words">{describe(spell)}</span>
        </li>
      }
    </ol>
    <KeepInSight row=".listed li:last-child" cue={count}/>
  }
}
