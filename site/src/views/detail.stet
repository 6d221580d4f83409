import ../art/plan { Area }
import ../rules/house { Room }
import ./latches { Latches }
import ./plates { RoomPrint }

// Part of the house, enlarged, with its children drawn over it.
pub view Detail(crop: Area, children: view()) {
  <div class="detail grainy">
    <svg
      viewBox="{crop.x} {crop.y} {crop.width} {crop.height}"
      preserveAspectRatio="xMidYMid slice"
      aria-hidden="true"
    >
      for room in Room.all if crop.takes_in(room) { <RoomPrint room={room}/> }
      <Latches/>
      children()
    </svg>
  </div>
}
