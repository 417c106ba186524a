// The links that name an afternoon: writing one, and following the one that opened the page.
import browser
import router
import ../rules/afternoon { Afternoon }
import ../rules/code { decode, encode }
import ../rules/round { Author, Round }
import ../rules/week { Day }
import ./game

// Whether the link that opened the page had a damaged code.
pub var is_damaged = false

pub fn address_of(author: Author, afternoon: Afternoon) -> Text {
  query = match author {
    :pip(day, seed) => "day={day.name}&seed={seed}"
    :friend => "made={encode(afternoon)}"
  }

  "{window.location.origin}{window.location.pathname}?{query}"
}

// The link is then taken out of the address, so a reload doesn't replay it.
task follow_link {
  game.go_home()
  if router.query("made") is some(code) {
    if decode(code) is some(afternoon) {
      game.open(Round.from_friend(afternoon))
    } else {
      @is_damaged = true
    }

    return router.replace("?")
  }

  day = Day.from_name(router.query("day") else "") else return
  seed = u32.of((router.query("seed") else "").to_int() else -1) else return
  game.open(Round(day, seed))
  router.replace("?")
}

// The first screen speaks of a damaged link until the player starts something.
task forget_damage {
  run while not game.is_at_home

  @is_damaged = false
}
