// The scroll while an afternoon is being made.
import icons { Icon }
import ../rules/afternoon { Afternoon }
import ../rules/code { can_be_shared, fewest_to_share }
import ../rules/draft { Draft }
import ../rules/words { describe }
import ../scene/picture { SpellPicture }
import ../state/game
import ../state/making
import ./share { copy_link }
import ./sight { KeepInSight }

pub view MakeButton() {
  <button class="quiet" on.click={game.make()}>
    <Icon name={icons.feather}/>"Make an afternoon"
  </button>
}

pub view Maker(draft: Draft) {
  if draft.is_arranging { <Arranging/> } else { <Listing afternoon={draft.afternoon}/> }
}

view Arranging() {
  <hgroup>
    <h2>"Arrange noon"</h2>
    <p>"This is the room that your friend has to get back to. No spell is written down yet."</p>
  </hgroup>
  <button class="primary grand" on.click={making.start_clock()}>
    <Icon name={icons.clock}/>
    "Start the clock"
  </button>
}

// The buttons are above the list, so that they stay put as it grows and shrinks.
view Listing(afternoon: Afternoon) {
  count = afternoon.spells().size
  is_ready = can_be_shared(afternoon)

  <hgroup>
    <h2>"Your afternoon"</h2>
    <p>
      "You've cast {count.with_noun("spell", "spells")}. "
      if is_ready {
        "It's ready for a friend."
      } else {
        "It takes {fewest_to_share} to dare a friend."
      }
    </p>
  </hgroup>
  <div class="tools">
    <button class="quiet rub-out" disabled={count == 0} on.click={making.rub_out()}>
      <Icon name={icons.eraser}/>
      "Rub out the last spell"
    </button>
    <button class="primary" disabled={not is_ready} on.click={await copy_link(:friend, afternoon)}>
      <Icon name={icons.link}/>
      "Copy the link"
    </button>
    <button class="quiet" disabled={not is_ready} on.click={game.hand_over()}>
      <Icon name={icons.users}/>
      "Hand it over"
    </button>
  </div>
  if count == 0 {
    <div class="blank">
      <p>"Each spell that you choose now is written down here."</p>
      <button class="quiet" on.click={making.change_noon()}>
        <Icon name={icons.sun}/>"Change noon"
      </button>
    </div>
  } else {
    <ol class="listed" aria-label="Your afternoon">
      for at, spell in afternoon.spells() key at {
        <li>
          <span class="number-tag">{at + 1}</span>
          <SpellPicture spell={spell}/>
          <span class="words">{describe(spell)}</span>
          <button
            class="ghost icon small"
            aria-label="Strike out spell {at + 1}"
            on.click={making.strike_out(spell)}
          >
            <Icon name={icons.x}/>
          </button>
        </li>
      }
    </ol>
    <KeepInSight row=".listed li:last-child" cue={making.changes_at_end}/>
  }
}
