// How to play, and the rules of the room.
import widgets/dialog
import ../rules/things { Thing }
import ../scene/picture { Picture }

pub view Help(on.close) {
  <dialog.Dialog class="help light" aria-label="How to play" on.close={on.close()}>
    <h2 tabindex="-1" autofocus>"How to play"</h2>
    <ol>
      <li><b>"Watch. "</b> "Pip casts a string of spells, just once."</li>
      <li><b>"Plan. "</b> "Choose the opposite spells from memory, and drag them into order."</li>
      <li>
        <b>"Cast. "</b> "You win if every thing ends up exactly as it was at noon, by any route."
      </li>
    </ol>
    <h3>"The rules of the room"</h3>
    <ul>
      <Rule thing={:shoe} is_on={true}>
        "Nothing can be changed until it's out of its container."
      </Rule>
      <Rule thing={:box} is_on={true}>
        "A container holds one thing, and has to be open to load or unload."
      </Rule>
      <Rule thing={:basket} is_on={false}>
        "A shut box fits in the basket or the trunk, and a shut basket fits in the trunk."
      </Rule>
      <Rule thing={:cat} is_on={true}>
        "A full cup, a lit candle, an open umbrella and a wakeful cat can't be put away."
      </Rule>
    </ul>
    <p>
      "A spell that can't be cast changes nothing, and Pip goes on to the next. One that's cast out of turn works, but undoes nothing, because another step had to come first. Nor does one that's spoiled by a new mess, such as shutting a box with the wrong thing in it."
    </p>
    <p>"Any win earns a star. A first try earns two, or three if it wastes no spell."</p>
    <h3>"Making an afternoon"</h3>
    <ol>
      <li>
        <b>"Arrange noon. "</b>
        "Choose “Make an afternoon”, set the room up with any spells you like, and start the clock."
      </li>
      <li>
        <b>"Make mischief. "</b>
        "Each spell now joins your list, unless it's impossible or would only take an earlier one back. You can strike out any spell or move it up or down, so long as the rest still work and none takes another back. You can also rub out the last one, and change noon while the list is empty."
      </li>
      <li>
        <b>"Pass it on. "</b>
        "With three spells or more, copy the link, or hand it over to a friend at your screen. Their stars are shown, but don't count toward the week."
      </li>
    </ol>
    <footer><button class="primary" on.click={on.close()}>"Got it"</button></footer>
  </dialog.Dialog>
}

view Rule(thing: Thing, is_on: Bool, children: view()) {
  <li>
    <Picture thing={thing} is_on={is_on}/>
    <span>children()</span>
  </li>
}
