// Every spell there is, with a page for each thing. It never says which ones would work.
import icons { Icon }
import widgets/tabs
import ../rules/things { Spell, spells_for }
import ../rules/words { describe }
import ../scene/picture { Picture, Portrait }
import ../state/game

pub view Spellbook(on.choose: Spell) {
  <section class="spellbook" aria-label="Spellbook">
    <tabs.Tabs
      id="things"
      aria-label="Things"
      items={game.things}
      selected={game.selected}
      on.select={game.select(value)}
    >
      view label(thing) {
        <Portrait thing={thing}/>
        <span>{thing.name}</span>
      }
    </tabs.Tabs>
    <tabs.Panel id="things" class="spells">
      for i, spell in spells_for(game.selected, game.things) key i {
        <button on.click={on.choose(spell)}>
          <Emblem spell={spell}/>
          <span>{describe(spell)}</span>
        </button>
      }
    </tabs.Panel>
  </section>
}

// The spells on a page all have the same subject, so this shows what tells them apart.
view Emblem(spell: Spell) {
  <span class="emblem">
    match spell {
      :turn(thing, is_on) => <Picture thing={thing} is_on={is_on}/>
      :put_in(_, container) => {
        <Portrait thing={container}/>
        <Icon class="arrow" name={icons.arrow_down}/>
      }
      :take_out(_, container) => {
        <Portrait thing={container}/>
        <Icon class="arrow out" name={icons.arrow_up}/>
      }
    }
  </span>
}
