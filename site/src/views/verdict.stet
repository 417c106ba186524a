// Whether the room is back as it was, and what to do next.
import icons { Icon }
import ../rules/round { Round }
import ../rules/things { Thing }
import ../rules/words { state_of }
import ../scene/picture { Picture }
import ../state/game
import ../state/playing
import ../state/replays
import ./maker { MakeButton }
import ./share { ShareButton }

pub view Verdict(round: Round) {
  <section class="verdict" aria-label="Verdict">
    if round.is_won() { <Won round={round}/> } else { <Lost round={round}/> }
  </section>
}

fn praise(round: Round) -> Text {
  wasted = round.lines.size - round.spell_count()
  match round.stars() {
    3 => "First try, and not a spell wasted."
    2 => "First try, with {wasted.with_noun("spell", "spells")} wasted."
    else => "You mended it, with the diagram's help."
  }
}

view Won(round: Round) {
  <header>
    <h2 tabindex="-1" autofocus>"It never happened."</h2>
    <StarRow stars={round.stars()}/>
  </header>
  <p>{praise(round)}</p>
  <div class="row">
    if round.day()?.next() is some(next) {
      <button class="gold" on.click={game.start(next)}>
        "On to {next.title}" <Icon name={icons.arrow_right}/>
      </button>
    }
    <AnotherButton round={round}/>
    <ShareButton round={round}/>
  </div>
}

view AnotherButton(round: Round) {
  if round.day() is some(day) {
    <button on.click={game.start(day)}>"Another {day.title}"</button>
  } else {
    <MakeButton/>
  }
}

pub view StarRow(stars: Int) {
  <span class="stars" role="img" aria-label="{stars} of 3 stars">
    for star in 0..3 {
      <span class.earned={star < stars}><Icon name={icons.star}/></span>
    }
  </span>
}

view Lost(round: Round) {
  wrong = round.out_of_place()

  <h2 tabindex="-1" autofocus>
    "Not quite: {wrong.size.with_noun("thing isn't as it was", "things aren't as they were")}."
  </h2>
  <div class="row">
    <button class="gold" on.click={playing.move_on(:reviewing)}>
      <Icon name={icons.pencil}/>"Mend the plan"
    </button>
    <button on.click={replays.demonstrate(round)}><Icon name={icons.play}/>"Show me how"</button>
    <AnotherButton round={round}/>
    <ShareButton round={round}/>
  </div>
  <ul class="wrong">
    for thing in wrong key thing { <Difference round={round} thing={thing}/> }
  </ul>
}

view Difference(round: Round, thing: Thing) {
  now = round.attempt().end()

  <li>
    <Picture thing={thing} is_on={now.is_on(thing)}/>
    <span>
      <b>"The {thing.name} is {state_of(thing, now)}."</b>
      " "
      <small>"At noon it was {state_of(thing, round.afternoon.noon())}."</small>
    </span>
  </li>
}
