import ../rules/house { Act }
import ./downstairs
import ./upstairs

// A thing as an act leaves it. Evidence and memory share the drawing, so when they agree, one ink
// lands exactly on the other.
pub view Trace(act: Act) {
  <g data-act="{act.thing.name} {act.way.name}">
    match act.thing {
      :coat => <downstairs.Coat way={act.way}/>
      :post => <downstairs.Post way={act.way}/>
      :tap => <downstairs.Tap way={act.way}/>
      :cup => <downstairs.Cup way={act.way}/>
      :chair => <downstairs.Chair way={act.way}/>
      :record => <downstairs.Record way={act.way}/>
      :fire => <downstairs.Fire way={act.way}/>
      :fern => <downstairs.Fern way={act.way}/>
      :stairs => <upstairs.Stairs way={act.way}/>
      :cat => <upstairs.Cat way={act.way}/>
      :bath => <upstairs.Bath way={act.way}/>
      :mirror => <upstairs.Mirror way={act.way}/>
      :window => <upstairs.Window way={act.way}/>
      :book => <upstairs.Book way={act.way}/>
    }
  </g>
}
