// The room, with everything in it.
import ../rules/things { Thing }
import ../rules/words { survey }
import ./apprentice { Apprentice, Mood }
import ./backdrop { Backdrop, Paints }
import ./blend { ramp }
import ./containers { Back }
import ./frame { Frame }
import ./magic { Blockage, Halo, Sparks, Twinkles }
import ./picture { Drawing }
import ./pose { Pose, pose }

pub view Scene(frame: Frame, things: [Thing], mood: Mood, on.pick: Thing) {
  obstacle = if frame.effect() > 0.0 { frame.obstacle() } else { none }

  <svg class="scene" viewBox="0 0 960 560" role="img" aria-label={survey(frame.room(), things)}>
    <Paints/>
    <Backdrop hour={frame.hour()}/>
    <Apprentice
      mood={if obstacle is none { mood } else { :startled }}
      raised={ramp(frame.progress, 0, 0.1) - ramp(frame.progress, 0.7, 1)}
    />
    if frame.spell is some(spell) { <Halo thing={spell.subject()} frame={frame}/> }
    <Things frame={frame} things={things} on.pick={on.pick(value)}/>
    if frame.spell is some(spell) {
      <g pointer-events="none">
        <Sparks thing={spell.subject()} frame={frame}/>
        if obstacle is some(met) {
          <Blockage obstacle={met} subject={spell.subject()} frame={frame}/>
        }
      </g>
    }
    if mood == :delighted { <Twinkles/> }
  </svg>
}

// Things are in order of size, so this puts each between the two halves of whatever holds it.
view Things(frame: Frame, things: [Thing], on.pick: Thing) {
  for thing in reverse things key thing {
    if not thing.is_container() { continue }
    now = pose(thing, frame)
    <Placed pose={now} on.click={on.pick(thing)}><Back container={thing} open={now.on}/></Placed>
  }
  for thing in things key thing {
    now = pose(thing, frame)
    <Placed pose={now} data-thing={thing.name} on.click={on.pick(thing)}>
      <Drawing thing={thing} on={now.on}/>
    </Placed>
  }
}

view Placed(pose: Pose, children: view(), ...g) {
  if not pose.is_hidden {
    <g
      class="inked thing"
      role="presentation"
      transform="translate({pose.at.x.to_fixed(1)} {pose.at.y.to_fixed(1)}) scale({pose.scale.to_fixed(2)})"
      ...
    >
      children()
    </g>
  }
}
