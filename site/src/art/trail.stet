// Where feet fall on a walk from the front door to each thing in turn.
import math { tau }
import ../rules/house { Thing }
import ./plan { Point, on_floor, standing_place }

const stride = 28.0
const doormat = on_floor(:hall, 143)
const foot_of_stairs = on_floor(:hall, 190)
const top_of_stairs = Point { x: foot_of_stairs.x + 124, y: foot_of_stairs.y - 216 }
const stairhead = on_floor(:landing, 290)

// `leg` counts the stops before this footprint, and `step` the steps since the last of them.
pub data Footprint { x: F64, y: F64, degrees: F64, leg: Int, step: Int }

pub fn footprints(stops: [Thing]) -> List<Footprint> {
  var prints = List<Footprint>(), here = doormat
  for leg, stop in stops {
    prints.append(walk(route(here, standing_place(stop)), leg))
    here = standing_place(stop)
  }

  prints
}

fn route(from: Point, to: Point) -> List<Point> {
  if from.y == to.y { return [from, to] }
  if from.y > to.y { return [from, foot_of_stairs, top_of_stairs, stairhead, to] }
  [from, stairhead, top_of_stairs, foot_of_stairs, to]
}

fn walk(corners: [Point], leg: Int) -> List<Footprint> {
  var prints = List<Footprint>()
  for i in 1..corners.size {
    from = corners[i - 1]
    (across, down) = (F64(corners[i].x - from.x), F64(corners[i].y - from.y))
    steps = ((across * across + down * down).sqrt() / stride).round().to_int()
      else panic("a finite distance")
    for step in 0..steps {
      part = (F64(step) + 0.5) / F64(steps)
      prints.push(Footprint {
        x: F64(from.x) + across * part,
        y: F64(from.y) + down * part,
        degrees: down.atan2(across) * 360.0 / tau,
        leg,
        step: prints.size,
      })
    }
  }

  prints
}
