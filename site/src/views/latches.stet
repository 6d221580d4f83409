import ../art/latches { LatchFront }
import ../art/plan { latch_area }
import ../rules/latch { Latch }
import ../state

pub view Latches() {
  for latch in Latch.all { <LatchPrint latch={latch}/> }
}

// Until it's solid, a latch is two outlines that don't agree about where it is.
view LatchPrint(latch: Latch) {
  area = latch_area(latch)
  is_open = state.game.opened.has(latch)
  is_solid = is_open or state.game.is_solid(latch)

  <g
    class={if latch.holds is none { "door" } else { "drawer" }}
    class.opened={is_open}
    class.ghostly={not is_solid}
    data-latch={latch.name}
  >
    <g class="blue">
      <rect class="opening" x={area.x} y={area.y} width={area.width} height={area.height}/>
    </g>
    <g class="front" style.transform-origin="{area.x}px {area.y}px">
      <g class="blue"><LatchFront latch={latch}/></g>
      <g class="pink plate" class.in-register={is_solid}><LatchFront latch={latch}/></g>
    </g>
  </g>
}
