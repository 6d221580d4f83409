// One room, with each ink that has been printed on it so far.
import ../art/plan { corner, room_height, room_width, thing_area }
import ../art/rooms { Furniture, Walls }
import ../art/trace { Trace }
import ../rules/house { Room, Thing }
import ../state

pub view RoomPrint(room: Room) {
  <svg x={corner(room).x} y={corner(room).y} width={room_width} height={room_height}>
    <g class="blue"><Walls room={room}/></g>
    for thing in room.things() { <Glow thing={thing}/> }
    <g class="blue">
      <Furniture room={room}/>
      for thing in room.things() { <Trace act={state.night.act(thing)}/> }
    </g>
    for thing in room.things() { <Overprint thing={thing}/> }
  </svg>
}

// A pool of its owner's ink spreads on the wall behind anything that's settled.
view Glow(thing: Thing) {
  fit = state.game.fit(thing)
  middle = thing_area(thing).middle()

  if fit is :in_register | :disowned {
    <g class={if fit == :disowned { "yellow" } else { "pink" }}>
      <circle
        class="glow pale unlined"
        cx={middle.x - corner(thing.room).x}
        cy={middle.y - corner(thing.room).y}
        r="84"
      />
    </g>
  }
}

view Overprint(thing: Thing) {
  fit = state.game.fit(thing)

  if state.account.recollection(thing) is some(act) {
    <g class="pink plate" class.in-register={fit == :in_register} key={act.way}>
      <Trace act={act}/>
    </g>
  } else if fit == :disowned {
    act = state.night.act(thing)
    <g class="yellow plate" class.in-register={state.game.retraced().has(act)}>
      <Trace act={act}/>
    </g>
  }
}
