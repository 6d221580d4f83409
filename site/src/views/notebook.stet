// The column beside the picture.
import widgets/tabs
import ../ids
import ../leaves { Leaf }
import ./clock { MorningClock }
import ./close_up { CloseUp }
import ./keys { Keys }
import ./story { Story }
import ./workings { Workings }

pub view Notebook() {
  <aside class="notebook">
    <tabs.Tabs
      id={ids.tabs}
      aria-label="Notebook"
      items={Leaf.all}
      selected={leaves.current}
      on.select={leaves.turn_to(value)}
    >
      view label(leaf) { {leaf.title} }
    </tabs.Tabs>
    <MorningClock/>
    <tabs.Panel id={ids.tabs} class="leaf">
      match leaves.current {
        :story => <Story/>
        :close_up => <CloseUp thing={leaves.examined} key={leaves.examined}/>
        :keys => <Keys/>
        :workings => <Workings/>
      }
    </tabs.Panel>
  </aside>
}
