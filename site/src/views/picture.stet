// The house, printed one ink over another.
import ../art/outside { Car, Shell }
import ../art/plan { corner, picture_height, picture_width }
import ../art/rooms { Furniture, Walls }
import ../art/trace { Trace }
import ../rules/house { Room }
import ../state

pub view Picture() {
  <div class="picture grainy">
    <svg
      viewBox="0 0 {picture_width} {picture_height}"
      role="img"
      aria-label="The house this morning, with your car outside"
    >
      <Shell/>
      <g class="blue"><Car/></g>
      for room in Room.all {
        <g transform="translate({corner(room).x} {corner(room).y})">
          <g class="blue">
            <Walls room={room}/>
            <Furniture room={room}/>
            for thing in room.things() { <Trace act={state.night.act(thing)}/> }
            <text class="room-name" x="12" y="19">{room.title}</text>
          </g>
        </g>
      }
    </svg>
  </div>
}
