// The scroll while an afternoon is being made.
import icons { Icon }
import extra/sortable
import ../rules/code { can_be_shared, fewest_to_share }
import ../rules/draft { Draft }
import ../rules/things { Spell }
import ../state/game
import ../state/making
import ./share { Uncopied, link_to }
import ./spell_list { EmptyList, Row, SpellList }

pub fn write_down(spell: Spell) {
  if making.choose(spell) { spell_list.show_end() }
}

fn rub_out() {
  making.rub_out()
  spell_list.show_end()
}

pub view MakeButton() {
  <button class="quiet" on.click={game.make()}>
    <Icon name={icons.feather}/>"Make an afternoon"
  </button>
}

pub view Maker(draft: Draft) {
  if draft.is_arranging { <Arranging/> } else { <Listing draft={draft}/> }
}

view Arranging() {
  <hgroup class="arranging">
    <h2>"Arrange noon"</h2>
    <p>"This is the room that your friend has to get back to. No spell is written down yet."</p>
  </hgroup>
  <button class="primary grand" on.click={making.start_clock()}>
    <Icon name={icons.clock}/>
    "Start the clock"
  </button>
}

// The buttons are above the list, so that they stay put as it grows and shrinks.
view Listing(draft: Draft) {
  // No spell is ever listed twice, so each is its own id.
  live list = spell_list.movable(
    draft.spells().map(spell => Row { id: spell, spell }),
    on.move: put_down(value),
  )
  live link = link_to(:friend, draft.afternoon)

  fn put_down(move: sortable.Move<Spell>) {
    if not making.reorder(move) { @list.announce_unmoved(move.id) }
  }

  count = draft.spells().size
  is_ready = can_be_shared(draft.afternoon)
  can_pass_on = is_ready and not @list.is_moving

  <hgroup>
    <h2>"Your afternoon"</h2>
    <p>
      "You've cast {count.with_noun("spell", "spells")}. "
      if is_ready {
        "It's ready for a friend."
      } else {
        "It takes {fewest_to_share} to dare a friend."
      }
    </p>
  </hgroup>
  <div class="tools">
    <button class="quiet rub-out" disabled={count == 0} on.click={rub_out()}>
      <Icon name={icons.eraser}/>
      "Rub out the last spell"
    </button>
    <button class="primary" disabled={not can_pass_on} on.click={await @link.share()}>
      <Icon name={icons.link}/>
      "Copy the link"
    </button>
    <button class="quiet" disabled={not can_pass_on} on.click={game.hand_over()}>
      <Icon name={icons.users}/>
      "Hand it over"
    </button>
  </div>
  <Uncopied link={@link}/>
  if count == 0 {
    <EmptyList class="no-spells" hint="Each spell that you choose now is written down here.">
      <button class="quiet change-noon" on.click={making.change_noon()}>
        <Icon name={icons.sun}/>"Change noon"
      </button>
    </EmptyList>
  } else {
    <SpellList
      list={@list}
      label="Your afternoon"
      noun="spell"
      suits_thumbs
      on.strike_out={making.strike_out(value)}
    />
  }
}
