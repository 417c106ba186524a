// The room, with everything in it.
import ../rules/things { Thing }
import ../rules/words { survey }
import ./backdrop { Backdrop, Paints }
import ./containers { Back }
import ./frame { Frame }
import ./picture { Drawing }
import ./pose { Pose, pose }

pub view Scene(frame: Frame, things: [Thing], on.pick: Thing) {
  <svg class="scene" viewBox="0 0 960 560" role="img" aria-label={survey(frame.room(), things)}>
    <Paints/>
    <Backdrop hour={frame.hour()}/>
    // Things are in order of size, so this puts each between the two halves of whatever holds it.
    for thing in reverse things key thing {
      if not thing.is_container() { continue }
      now = pose(thing, frame)
      <Placed pose={now} on.click={on.pick(thing)}><Back container={thing} open={now.on}/></Placed>
    }
    for thing in things key thing {
      now = pose(thing, frame)
      <Placed pose={now} data-thing={thing.name} on.click={on.pick(thing)}>
        <Drawing thing={thing} on={now.on}/>
      </Placed>
    }
  </svg>
}

view Placed(pose: Pose, children: view(), ...g) {
  if not pose.is_hidden {
    <g
      class="inked"
      transform="translate({pose.at.x.to_fixed(1)} {pose.at.y.to_fixed(1)}) scale({pose.scale.to_fixed(2)})"
      ...
    >
      children()
    </g>
  }
}
