import icons { Icon }
import site
import widgets/dialog
import widgets/toasts
import ./rules/round { Round }
import ./state/acting
import ./state/game
import ./state/leaving
import ./state/playing
import ./state/replays
import ./state/saved
import ./state/sound { BrowserSpeaker, Speaker }
import ./views/diagram { Diagram }
import ./views/help { Help }
import ./views/home { Home }
import ./views/maker { Maker }
import ./views/plan { CastingControls, Plan, PlanInProgress }
import ./views/share { BrowserCopier, Copier }
import ./views/spellbook { Spellbook }
import ./views/theater { Theater }
import ./views/verdict { Verdict }
import ./views/watching { ReadyControls, VanishingInk, WatchingControls }

const config = site.Config { base: "./" }

with Speaker = BrowserSpeaker {}, Copier = BrowserCopier {}

// Stars are only saved at the end of a cast.
claim before saved.record(_, _) { Round.move_on(from: :casting) returned true }

// They're the stars that a round has earned, and are saved under that round's day. So a friend's
// afternoon never changes them.
claim before saved.record(day, stars) {
  any Round.stars(round) returned earned {
    round.author is :pip(played, _) and played == day and earned == stars
  }
}

// The afternoon is only acted out as a round leaves its first phase, which it never comes back to.
claim before acting.perform_afternoon(_) { Round.move_on(from: :ready) returned true }

view Page() {
  <div class="page dark">
    <Header/>
    <main class.at-home={game.is_at_home}>
      <Theater/>
      <div class="controls" tabindex="-1"><Controls/></div>
      <div class="scroll light" tabindex="-1"><Scroll/></div>
    </main>
    <dialog.ConfirmDialog/>
    <toasts.ToastList/>
  </div>
}

view Header() {
  var shows_help = false

  <header>
    <h1>"Undo the Afternoon"</h1>
    if not game.is_at_home {
      <button class="ghost" aria-label="The week" on.click={leaving.leave()}>
        <Icon name={icons.calendar_days}/>
        <span class="wide-only">"The week"</span>
      </button>
    }
    <button
      class="ghost"
      aria-label="How to play"
      on.click={
        playing.pause()
        @shows_help = true
      }
    >
      <Icon name={icons.book_open}/>
      <span class="wide-only">"How to play"</span>
    </button>
    <button
      class="ghost icon"
      aria-label="Sound"
      aria-pressed={saved.has_sound}
      on.click={saved.toggle_sound()}
    >
      <Icon name={if saved.has_sound { icons.volume_2 } else { icons.volume_x }}/>
    </button>
  </header>
  if @shows_help { <Help on.close={@shows_help = false}/> }
}

// What's under the room.
view Controls() {
  match game.activity {
    :at_home => <Spellbook on.choose={game.practice(value)}/>
    :making(_) => <Spellbook on.choose={maker.write_down(value)}/>
    :playing(round) => match round.phase {
      :ready => <ReadyControls round={round}/>
      :watching => <WatchingControls round={round}/>
      :planning => <Spellbook on.choose={plan.write_down(value)}/>
      :casting => <CastingControls round={round}/>
      :reviewing => <Verdict round={round}/>
    }
  }
}

// The sheet of paper beside the room.
view Scroll() {
  match game.activity {
    :at_home => <Home/>
    :making(draft) => <Maker draft={draft}/>
    :playing(round) => match round.phase {
      :ready | :watching => <VanishingInk round={round}/>
      :planning => <Plan round={round}/>
      :casting => <PlanInProgress round={round}/>
      :reviewing => <Diagram review={round.review()} on.replay={replays.replay(round, value)}/>
    }
  }
}
