// Any one thing, in the room or by itself.
import ../rules/things { Spell, Thing }
import ./containers { Back, Front }
import ./drawings { Candle, Cat, Cup, Shoe, Umbrella, Wool }
import ./pose { extent }

// This leaves out the back of a container.
pub view Drawing(thing: Thing, on: F64) {
  match thing {
    :shoe => <Shoe on={on}/>
    :wool => <Wool on={on}/>
    :cup => <Cup on={on}/>
    :candle => <Candle on={on}/>
    :umbrella => <Umbrella on={on}/>
    :cat => <Cat on={on}/>
    :box | :basket | :trunk => <Front container={thing} open={on}/>
  }
}

// A thing by itself, for a button or a list.
pub view Picture(thing: Thing, is_on: Bool) {
  on = if is_on { 1.0 } else { 0.0 }
  height = extent(thing).height + if thing.is_container() { 46.0 * on } else { 0.0 }
  side = max(extent(thing).width, height + 18.0)

  <svg
    class="picture inked"
    viewBox="{-side / 2.0} {-(side + height) / 2.0 - 3.0} {side} {side}"
    aria-hidden="true"
  >
    if thing.is_container() { <Back container={thing} open={on}/> }
    <Drawing thing={thing} on={on}/>
  </svg>
}

// A thing at its most recognizable, which says nothing of how it is in the room.
pub view Portrait(thing: Thing) {
  <Picture thing={thing} is_on={not thing.is_container()}/>
}

// The thing that a spell changes, as the spell leaves it.
pub view SpellPicture(spell: Spell) {
  match spell {
    :turn(thing, is_on) => <Picture thing={thing} is_on={is_on}/>
    :put_in(thing, _) | :take_out(thing, _) => <Picture thing={thing} is_on={thing.packs_while_on}/>
  }
}
