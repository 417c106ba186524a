import ./rules/generator { generate }
import ./rules/week { Day }
import ./scene/scene { Scene }

view Page() {
  <main>
    <Scene room={generate(:sunday, 1).noon()} things={Day.sunday.things()} hour={0.0}/>
  </main>
}
