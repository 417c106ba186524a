// On a wide screen, a long list scrolls inside the sheet of paper, and can hide the row that
// matters.
import browser

// Scrolls to the first match for the selector `row`, as it appears and whenever `cue` changes.
pub view KeepInSight(row: Str, cue: Int?) {
  task follow {
    restart on cue

    await next_draw()
    scroll_list_to(row)
  }
}

fn scroll_list_to(row: Str) {
  // On a phone the lists are part of the page, and it's the player who scrolls that.
  if Window.matches_media("(width < 60rem)") { return }
  found = document.query_selector(row) else return

  // The browser moves the page too, which would take the room out of sight, so it's put back.
  top = window.scroll_y
  found.scroll_into_view(block: :center, behavior: :instant)
  window.scroll_to(top: top, behavior: :instant)
}
