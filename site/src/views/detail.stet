import ../art/plan { Area }
import ../rules/house { Room }
import ./latches { Latches }
import ./plates { RoomPrint }
import ./walkers { Walkers }

// Part of a room, enlarged. The figures are usually left out, since they'd hide the evidence.
pub view Detail(crop: Area, room: Room, shows_walkers: Bool = false) {
  <div class="detail grainy">
    <svg
      viewBox="{crop.x} {crop.y} {crop.width} {crop.height}"
      preserveAspectRatio="xMidYMid slice"
      aria-hidden="true"
    >
      <RoomPrint room={room}/>
      <Latches/>
      if shows_walkers { <Walkers/> }
    </svg>
  </div>
}
