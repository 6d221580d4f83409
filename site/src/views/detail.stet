import ../art/plan { Area }
import ../rules/house { Room }
import ./latches { Latches }
import ./plates { RoomPrint }

// Part of a room, enlarged, with its children drawn over it.
pub view Detail(crop: Area, room: Room, children: view()) {
  <div class="detail grainy">
    <svg
      viewBox="{crop.x} {crop.y} {crop.width} {crop.height}"
      preserveAspectRatio="xMidYMid slice"
      aria-hidden="true"
    >
      <RoomPrint room={room}/>
      <Latches/>
      children()
    </svg>
  </div>
}
