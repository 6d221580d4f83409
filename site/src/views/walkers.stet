// You and the other figure, each at the end of a trail. Whatever ink they gain, you lose.
import ../art/figure { Figure }
import ../art/plan { Point, on_floor, standing_place, thing_area }
import ../art/trail { footprints }
import ../rules/game { Game }
import ../rules/house { Thing, whole_night }
import ../state

// `facing` is 1 for right and -1 for left.
data Pose { place: Point, facing: Int }

pub view Walkers() {
  theirs = state.game.their_trail()
  yours = state.account.story.map(act => act.thing)

  <g class="walker them">
    <Trail stops={theirs} retraced={state.game.retraced().size}/>
    if theirs.last() is some(thing) {
      <Standing pose={beside(thing)}><Figure ink={state.their_ink}/></Standing>
    }
  </g>
  <g class="walker you">
    <Trail stops={yours}/>
    <Standing pose={your_pose(state.game)}>
      <Figure ink={1.0 - state.their_ink}/>
    </Standing>
  </g>
}

// The way to the first `retraced` stops is larger and outlined. It's drawn last, so that the rest
// of the trail can't cover it.
view Trail(stops: [Thing], retraced: Int = 0) {
  for i, print in reverse footprints(stops) key i {
    side = if i % 2 == 0 { -3 } else { 3 }
    is_retraced = print.leg < retraced
    scale = if is_retraced { 1.5 } else { 1.15 }
    <path
      class="footprint"
      class.retraced={is_retraced}
      class.faint={not is_retraced and print.leg < stops.size - 1}
      d="M-1-2.5q9-2.5 9 2.5t-9 2.5zM-3-2.2v4.4q-5 .6-5-2.2t5-2.2z"
      transform="translate({print.x} {print.y}) rotate({print.degrees}) translate(0 {side}) scale({scale})"
      style.animation-delay="{print.step * 25}ms"
    />
  }
}

view Standing(pose: Pose, children: view()) {
  <g
    class="figure"
    key={pose}
    transform="translate({pose.place.x} {pose.place.y}) scale({pose.facing} 1)"
  >
    children()
  </g>
}

fn beside(thing: Thing) -> Pose {
  place = standing_place(thing)
  Pose { place, facing: if thing_area(thing).middle().x > place.x { 1 } else { -1 } }
}

// You wait in the hall, then follow your own story, then theirs, and end up face to face.
fn your_pose(game: Game) -> Pose {
  latest = (game.retraced().last() else game.account.story.last())
    else return Pose { place: on_floor(:hall, 280), facing: -1 }
  pose = beside(latest.thing)
  if game.their_trail().last() != latest.thing { return pose }
  Pose { place: Point { ..pose.place, x: pose.place.x + 54 * pose.facing }, facing: -pose.facing }
}
