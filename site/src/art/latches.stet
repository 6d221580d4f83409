import ../rules/latch { Latch }
import ./plan { latch_area }

// The part of a door or a drawer that moves.
pub view LatchFront(latch: Latch) {
  area = latch_area(latch)

  <g transform="translate({area.x} {area.y})">
    <rect class="paper" width={area.width} height={area.height}/>
    if latch.holds is not none {
      <path class="solid" d="M{area.width / 2 - 8} 15a8 7 0 0 1 16 0z"/>
    } else if latch == :stair_gate {
      <path d="M13 0v58M26 0v58M39 0v58M0 50l52-42"/>
    } else {
      <path class="thin" d="M8 10h22v54h-22zM8 92h22v54h-22z"/>
      <circle class="flat" cx="29" cy="78" r="4"/>
    }
  </g>
}
