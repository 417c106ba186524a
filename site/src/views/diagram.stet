// The afternoon's undoing, drawn as threads. Each thing has one, and each step is a knot in the
// threads of the things that it touches. Steps that share a thread have to keep their order.
import icons { Icon }
import ../rules/review { Mark, Review }
import ../rules/tangle { Cast }
import ../rules/things { Spell, Thing }
import ../rules/words { describe, explain }
import ../scene/picture { Portrait }
import ../state/acting
import ./sight { KeepInSight }

table color(thing: Thing) -> Literal {
  :shoe     => "#d9503f"
  :wool     => "#d9569b"
  :cup      => "#2a9d9f"
  :candle   => "#8a6fd1"
  :umbrella => "#d9a514"
  :cat      => "#ee8429"
  :box      => "#3f8fd0"
  :basket   => "#a8692a"
  :trunk    => "#4f7d52"
}

table glyph(mark: Mark) -> Str {
  :undone   => "M-4.5 0.5 L-1.5 3.5 L4.5 -3.5"
  :blocked  => "M-3.5 -3.5 L3.5 3.5 M3.5 -3.5 L-3.5 3.5"
  :mistimed => "M0 -5 V1 M0 4.8 V5"
  :spoiled  => "M-5 1.5 C-2.5 -6.5 2.5 6.5 5 -1.5"
  :missing  => "M-3 -2.5 C-3 -7 4 -6.5 3 -2.5 C2.5 -0.5 0 -0.8 0 1.5 M0 5 V5.2"
}

// With more threads than this, their pictures would be too small in one row.
const most_in_one_row = 4

const first_fault = ".steps li:not(.undone), .extras .mistake"

pub view Diagram(review: Review, on.replay: Int) {
  threads = review.threads()

  <hgroup>
    <h2>"What it took"</h2>
    <p>"Steps on the same thread must go from top to bottom. The rest can go in any order."</p>
  </hgroup>
  <Key review={review}/>
  <div class="diagram" style.--threads={threads.size} style.--steps={review.steps.size}>
    <div class="spools" class.staggered={threads.size > most_in_one_row} aria-hidden="true">
      for thing in threads key thing {
        <span data-spool={thing.name} style.color={color(thing)}><Portrait thing={thing}/></span>
      }
    </div>
    <ol class="steps">
      for at, step in review.steps key at {
        <li class={step.mark().name} aria-current={if acting.cue == at { "step" } else { none }}>
          <Strip review={review} at={at}/>
          <Note
            spell={step.spell}
            cast={step.cast}
            mark={step.mark()}
            on.replay={on.replay(value)}
          />
        </li>
      }
    </ol>
    if not review.extras.is_empty() {
      <Extras casts={review.extras} on.replay={on.replay(value)}/>
    }
  </div>

  // The steps that went right come first, so they can fill the box and hide those that didn't.
  <KeepInSight
    row={if acting.cue is none { first_fault } else { ".steps [aria-current]" }}
    cue={acting.cue}
  />
}

view Key(review: Review) {
  <ul class="key">
    for mark in Mark.all key mark {
      <li class={mark.name}>
        <svg viewBox="-12 -12 24 24" aria-hidden="true"><Knot mark={mark}/></svg>
        "{review.count(mark)} {mark.label}"
      </li>
    }
  </ul>
}

// One of "Your other steps" has no mark.
fn remark(cast: Cast?, mark: Mark?) -> Text {
  tried = cast else return "Missing from your plan."
  step = "Your step {tried.at + 1}"
  match (tried.fate, mark) {
    (:undid, _) => "{step}."
    (:blocked(obstacle), _) => "{step} was blocked. {explain(obstacle)}"
    (:stray, none) => "{step} made a new mess."
    (:detour, none) => "{step} and another canceled out."
    (:stray | :detour, some(:mistimed)) => "{step} came out of turn."
    (:stray | :detour, some(_)) => "{step} was in order, but an earlier mess spoiled it."
  }
}

view Note(spell: Spell, cast: Cast?, mark: Mark? = none, on.replay: Int) {
  <span class="note">
    <b>{describe(spell)}</b>
    " "
    <small>{remark(cast, mark)}</small>
  </span>
  if cast is some(tried) {
    <button
      class="ghost icon small replay"
      aria-label="Replay step {tried.at + 1}"
      on.click={on.replay(tried.at)}
    >
      <Icon name={icons.play}/>
    </button>
  }
}

// One row's slice of the threads. It's as tall as the row's words, so heights are percentages.
view Strip(review: Review, at: Int) {
  step = review.steps[at]
  threads = review.threads()

  <span class="strip">
    <svg aria-hidden="true">
      for thing in threads key thing {
        x = across(threads, thing)
        <g stroke={color(thing)} data-thread={thing.name}>
          <line
            class="above"
            class.taut={review.binds(thing, at)}
            x1="{x}%"
            x2="{x}%"
            y1="-1%"
            y2="50%"
          />
          <line
            class="below"
            class.taut={review.binds(thing, at + 1)}
            x1="{x}%"
            x2="{x}%"
            y1="50%"
            y2="101%"
          />
        </g>
      }
      subject = across(threads, step.spell.subject())
      if step.spell.container() is some(container) {
        x = across(threads, container)
        <line class="bridge" x1="{subject}%" x2="{x}%" y1="50%" y2="50%"/>
        <circle class="hitch" cx="{x}%" cy="50%" r="5.5" fill={color(container)}/>
      }
      <svg class="knot" x="{subject}%" y="50%"><Knot mark={step.mark()}/></svg>
    </svg>
  </span>
}

// How far across the strip a thing's thread is, in percent.
fn across(threads: [Thing], thing: Thing) -> Text {
  position = threads.find(thing) else panic("every step's things have threads")
  (100.0 * (F64(position) + 0.5) / F64(threads.size)).to_fixed(1)
}

view Knot(mark: Mark) {
  <circle class="disc" r="10"/>
  <path class="glyph" d={glyph(mark)}/>
}

view Extras(casts: [Cast], on.replay: Int) {
  <h3>"Your other steps"</h3>
  <ul class="extras">
    for cast in casts key cast.at {
      <li class.mistake={cast.fate is :blocked(_) | :stray}>
        <Note spell={cast.spell} cast={cast} on.replay={on.replay(value)}/>
      </li>
    }
  </ul>
}
