// The numbered list of spells on the scroll, which is the player's plan or a maker's afternoon.
// Any way in which those two differ is a parameter here, or is in their own files.
import icons { Icon }
import extra/sortable
import ../rules/things { Spell }
import ../rules/timeline { Timeline }
import ../rules/words { describe, explain }
import ../scene/picture { SpellPicture }
import ./sight { KeepInSight }

// A row keeps its id as it moves, and no two rows of a list have the same one.
pub data Row<K> { id: K, spell: Spell }

// The rows of a list that can be dragged, and the one that's being held.
pub helper movable<K: Key + Owned + Copy>(rows: List<Row<K>>, on.move: sortable.Move<K>) {
  pub live board =
    sortable.board([rows], row => row.id, row => describe(row.spell), on.move: on.move(value))

  // A row isn't moved until it's put down, so meanwhile the order that shows isn't the real one.
  pub live is_moving = @board.planned is some(move) and move.to != move.from

  pub fn position(id: K) -> Int {
    rows.find_where(row => row.id == id) else panic("only a listed row is drawn")
  }

  // The board tells a screen reader of a drop before it's known whether the move is refused.
  // Lifting the row and dropping it where it still is puts that right, before any of it is drawn.
  pub fn announce_unmoved(id: K) {
    for _ in 0..2 { @board.lift_by_handle(id) }
  }
}

// `noun` is what a row is called, as in "Strike out step 2".
pub view SpellList<K: Key + Owned + Copy>(
  list: movable<K>,
  label: Str,
  noun: Str,
  suits_thumbs: Bool = false,
  on.strike_out: K,
) {
  <div id="lines" class="lines" class.for-thumbs={suits_thumbs}>
    <sortable.Column board={list.board} index={0} label={label}>
      view row(line) {
        at = list.position(line.id)
        <div class="line">
          <Words at={at} spell={line.spell}/>
          <button
            class="ghost icon small"
            aria-label="Strike out {noun} {at + 1}"
            on.click={on.strike_out(line.id)}
          >
            <Icon name={icons.x}/>
          </button>
        </div>
      }
    </sortable.Column>
  </div>
}

// A long list is scrolled to its end when a spell is added or rubbed out there. Striking out or
// moving a row leaves it where it is.
pub action show_end() {
  overlap if running

  await next_draw()
  Window.scroll("lines", 0, 1_000_000)
}

// It's drawn in place of a list that has no rows.
pub view EmptyList(hint: Str, children: view(), ...div) {
  <div class="empty-list" ...>
    <p class="hint">{hint}</p>
    children()
  </div>
}

// The spells of an attempt, ticked off as far as the room has got.
pub view TickedList(attempt: Timeline, cue: Int?) {
  current = cue else 0

  <ol class="lines">
    for at, spell in attempt.spells key at {
      <li
        class="line acted"
        class.waiting={at > current}
        aria-current={if at == current { "step" } else { none }}
      >
        <Words at={at} spell={spell}/>
        if at >= current { continue }
        if attempt.obstacle(at) is some(obstacle) {
          <span class="failed" role="img" aria-label="Blocked. {explain(obstacle)}">
            <Icon name={icons.ban}/>
          </span>
        } else {
          <span class="worked" role="img" aria-label="Cast"><Icon name={icons.check}/></span>
        }
      </li>
    }
  </ol>
  <KeepInSight row=".lines [aria-current]" cue={cue}/>
}

view Words(at: Int, spell: Spell) {
  <span class="number-tag">{at + 1}</span>
  <SpellPicture spell={spell}/>
  <span class="words">{describe(spell)}</span>
}
