// The column beside the picture.
import widgets/tabs
import ../state { Leaf }
import ./clock { MorningClock }
import ./close_up { CloseUp }
import ./keys { Keys }
import ./story { Story }
import ./workings { Workings }

pub view Notebook() {
  <aside class="notebook">
    <tabs.Tabs
      id="leaves"
      aria-label="Notebook"
      items={Leaf.all}
      selected={state.leaf}
      on.select={state.turn_to(value)}
    >
      view label(leaf) { {leaf.title} }
    </tabs.Tabs>
    <MorningClock/>
    <tabs.Panel id="leaves" class="leaf">
      match state.leaf {
        :story => <Story/>
        :close_up => <CloseUp thing={state.examined} key={state.examined}/>
        :keys => <Keys/>
        :workings => <Workings/>
      }
    </tabs.Panel>
  </aside>
}
