// The scroll while an afternoon is being made.
import icons { Icon }
import extra/sortable
import ../rules/code { can_be_shared, fewest_to_share }
import ../rules/draft { Draft }
import ../rules/things { Spell }
import ../rules/words { describe }
import ../scene/picture { SpellPicture }
import ../state/game
import ../state/making
import ./share { Uncopied, link_to }
import ./sight { KeepInSight }

pub view MakeButton() {
  <button class="quiet" on.click={game.make()}>
    <Icon name={icons.feather}/>"Make an afternoon"
  </button>
}

pub view Maker(draft: Draft) {
  if draft.is_arranging { <Arranging/> } else { <Listing draft={draft}/> }
}

view Arranging() {
  <hgroup class="arranging">
    <h2>"Arrange noon"</h2>
    <p>"This is the room that your friend has to get back to. No spell is written down yet."</p>
  </hgroup>
  <button class="primary grand" on.click={making.start_clock()}>
    <Icon name={icons.clock}/>
    "Start the clock"
  </button>
}

// The buttons are above the list, so that they stay put as it grows and shrinks.
view Listing(draft: Draft) {
  live board = sortable.board(
    [draft.afternoon.timeline.spells],
    spell => spell,
    spell => describe(spell),
    on.move: put_down(value),
  )
  live link = link_to(:friend, draft.afternoon)

  // The board tells a screen reader of a drop before it's known whether the move is refused.
  // Lifting the spell and dropping it where it still is puts that right, before any of it is drawn.
  fn put_down(move: sortable.Move<Spell>) {
    making.reorder(move)
    if making.snag is not none {
      for _ in 0..2 { @board.lift_by_handle(move.id) }
    }
  }

  count = draft.spells().size
  is_ready = can_be_shared(draft.afternoon)

  // A spell isn't moved until it's put down, so meanwhile a friend wouldn't get the order that
  // shows.
  is_moving = @board.planned is some(move) and move.to != move.from
  can_pass_on = is_ready and not is_moving

  <hgroup>
    <h2>"Your afternoon"</h2>
    <p>
      "You've cast {count.with_noun("spell", "spells")}. "
      if is_ready {
        "It's ready for a friend."
      } else {
        "It takes {fewest_to_share} to dare a friend."
      }
    </p>
  </hgroup>
  <div class="tools">
    <button class="quiet rub-out" disabled={count == 0} on.click={making.rub_out()}>
      <Icon name={icons.eraser}/>
      "Rub out the last spell"
    </button>
    <button class="primary" disabled={not can_pass_on} on.click={await @link.share()}>
      <Icon name={icons.link}/>
      "Copy the link"
    </button>
    <button class="quiet" disabled={not can_pass_on} on.click={game.hand_over()}>
      <Icon name={icons.users}/>
      "Hand it over"
    </button>
  </div>
  <Uncopied link={@link}/>
  if count == 0 {
    <div class="blank">
      <p>"Each spell that you choose now is written down here."</p>
      <button class="quiet" on.click={making.change_noon()}>
        <Icon name={icons.sun}/>"Change noon"
      </button>
    </div>
  } else {
    <div class="listed">
      <sortable.Column board={@board} index={0} label="Your afternoon">
        view row(spell) { <Line number={draft.position(spell) + 1} spell={spell}/> }
      </sortable.Column>
    </div>
    <KeepInSight row=".listed li:last-child" cue={making.changes_at_end}/>
  }
}

view Line(number: Int, spell: Spell) {
  <div class="line">
    <span class="number-tag">{number}</span>
    <SpellPicture spell={spell}/>
    <span class="words">{describe(spell)}</span>
    <button
      class="ghost icon small"
      aria-label="Strike out spell {number}"
      on.click={making.strike_out(spell)}
    >
      <Icon name={icons.x}/>
    </button>
  </div>
}
