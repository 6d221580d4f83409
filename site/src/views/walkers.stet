// You and the other figure, each at the end of a trail. Whatever ink they gain, you lose.
import ../art/figure { Figure }
import ../art/plan { Point, on_floor, standing_place, thing_area }
import ../art/trail { footprints }
import ../rules/house { Thing, whole_night }
import ../state

pub view Walkers() {
  their_ink = F64(state.account.their_minutes()) / F64(whole_night)
  theirs = state.game.their_trail()
  yours = state.account.story.map(act => act.thing)

  <g class="walker them">
    <Trail stops={theirs}/>
    if theirs.last() is some(thing) {
      <Standing beside={thing}><Figure screen="their-ink" ink={their_ink}/></Standing>
    }
  </g>
  <g class="walker you">
    <Trail stops={yours}/>
    <Standing beside={yours.last()}><Figure screen="your-ink" ink={1.0 - their_ink}/></Standing>
  </g>
}

view Trail(stops: [Thing]) {
  for i, print in footprints(stops) key i {
    side = if i % 2 == 0 { -3 } else { 3 }
    <path
      class="footprint"
      class.faint={print.leg < stops.size - 1}
      d="M-1-2.5q9-2.5 9 2.5t-9 2.5zM-3-2.2v4.4q-5 .6-5-2.2t5-2.2z"
      transform="translate({print.x} {print.y}) rotate({print.degrees}) translate(0 {side}) scale(1.15)"
      style.animation-delay="{print.step * 25}ms"
    />
  }
}

// Until you've recalled something, you're waiting in the hall.
view Standing(beside: Thing?, children: view()) {
  place = beside.map(standing_place) else on_floor(:hall, 280)
  faces_right = beside is some(thing) and thing_area(thing).middle().x > place.x

  <g
    class="figure"
    key={beside}
    transform="translate({place.x} {place.y}) scale({if faces_right { 1 } else { -1 }} 1)"
  >
    children()
  </g>
}
