import ./rules/words { describe, explain }
import ./scene/scene { Scene }
import ./state/game
import ./state/stage
import ./views/spellbook { Spellbook }

view Page() {
  <div class="page dark">
    <header><h1>"Undo the Afternoon"</h1></header>
    <main>
      <div class="theater">
        <Scene frame={stage.frame} things={game.things} mood={:eager} on.pick={game.select(value)}/>
        <Caption/>
      </div>
      <div class="controls"><Spellbook on.choose={game.practice(value)}/></div>
    </main>
  </div>
}

view Caption() {
  <p class="caption" role="status">
    if stage.frame.spell is some(spell) {
      <span>"{describe(spell)}."</span>
      if stage.frame.obstacle() is some(obstacle) {
        " " <strong>"Blocked! {explain(obstacle)}"</strong>
      }
    } else {
      "Pick a thing, and try a spell on it."
    }
  </p>
}
