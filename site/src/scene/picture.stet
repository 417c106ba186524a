// Any one thing, in the room or by itself.
import ../rules/things { Thing }
import ./containers { Back, Front }
import ./drawings { Candle, Cat, Cup, Shoe, Umbrella, Wool }
import ./pose { extent }

// This leaves out the back of a container.
pub view Drawing(thing: Thing, on: F64) {
  match thing {
    :shoe => <Shoe on={on}/>
    :wool => <Wool on={on}/>
    :cup => <Cup on={on}/>
    :candle => <Candle on={on}/>
    :umbrella => <Umbrella on={on}/>
    :cat => <Cat on={on}/>
    :box | :basket | :trunk => <Front container={thing} open={on}/>
  }
}
