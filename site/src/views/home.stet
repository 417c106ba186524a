// The first screen's scroll, which says what the game is and offers the days of the week.
import icons { Icon }
import ../rules/week { Day }
import ../state/game
import ../state/links
import ../state/saved
import ./maker { MakeButton }
import ./verdict { StarRow }

pub view Home() {
  suggestion = saved.scores.suggestion()

  <section class="intro">
    if links.is_damaged {
      <p class="alert danger" role="alert">
        "This link is damaged. Ask your friend to send it again."
      </p>
    }
    <h2>"Pip has been at the wand again."</h2>
    <p>
      "Watch the apprentice's spells "
      <em>"once"</em>
      ". Then undo them from memory, in any order that really puts the room back."
    </p>
    <div class="starts">
      <button class="primary grand" on.click={game.start(suggestion)}>
        <Icon name={icons.wand_sparkles}/>
        "Play {suggestion.title}"
      </button>
      <MakeButton/>
    </div>
  </section>
  <section class="week">
    <header>
      <h3>"Spells each day"</h3>
      <span>"{saved.scores.total()} of {3 * Day.all.size} stars"</span>
    </header>
    <ul>
      for day in Day.all key day { <li><DayButton day={day}/></li> }
    </ul>
  </section>
}

view DayButton(day: Day) {
  stars = saved.scores.stars(day)

  <button
    class="plain"
    aria-label="{day.title}, {day.spell_count} spells, {stars} of 3 stars"
    on.click={game.start(day)}
  >
    <span class="count">{day.spell_count}</span>
    <span class="name">
      <b>{day.title}</b>
      <small>{day.news}</small>
    </span>
    <StarRow stars={stars}/>
  </button>
}
