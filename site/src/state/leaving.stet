// Asks before the player gives up an afternoon, whether for the week or by leaving the page.
import router
import widgets/dialog
import ./game
import ./playing

const question = "Give up this afternoon?"

// From the first spell until the verdict, leaving loses something that can't be had again. So it
// does while a maker's list has a spell, and once that list has been handed over.
live is_under_way = match game.activity {
  :at_home => false
  :making(draft) => not draft.spells().is_empty()
  :playing(round) => match round.phase {
    :ready => game.is_handed_over
    :watching | :planning | :casting => true
    :reviewing => false
  }
}

task ask_before_closing {
  run while @is_under_way

  await router.ask_before_leaving(question)
}

pub action leave() {
  skip if running

  if @is_under_way {
    playing.pause()
    is_sure = await dialog.confirm(
      question,
      detail: "You can't come back to it, or to your {if game.activity is :making(_) { "list" } else { "plan" }}.",
      accept: "Give it up",
      decline: "Keep playing",
      is_destructive: true,
    )
    if not is_sure { return }
  }

  game.go_home()
}
