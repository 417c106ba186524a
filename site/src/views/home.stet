// The first screen's scroll, which says what the game is and offers the days of the week.
import icons { Icon }
import ../rules/week { Day }
import ../state/game

pub view Home() {
  <h2>"Pip has been at the wand again."</h2>
  <p>
    "Watch the spells " <em>"once"</em>
    ". Then undo them from memory, in any order that really puts the room back."
  </p>
  <button class="primary grand" on.click={game.start(:monday)}>
    <Icon name={icons.wand_sparkles}/>
    "Play Monday"
  </button>
  <ul class="week" aria-label="The week">
    for day in Day.all key day {
      <li>
        <button
          class="plain"
          aria-label="{day.title}, {day.spell_count} spells"
          on.click={game.start(day)}
        >
          <span class="count">{day.spell_count}</span>
          <span class="name"><b>{day.title}</b> <small>{day.news}</small></span>
        </button>
      </li>
    }
  </ul>
}
