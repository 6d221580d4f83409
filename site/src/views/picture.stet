// The whole house, with a button over everything that can be touched.
import ../art/outside { Car, LastNight, Shell }
import ../art/plan {
  Area, corner, picture_height, picture_width, room_height, thing_area, latch_area, room_width,
}
import ../leaves
import ../moves
import ../rules/house { Room, Thing }
import ../rules/latch { Latch }
import ../state
import ./latches { Latches }
import ./per_night { PerNight }
import ./plates { RoomPrint }
import ./walkers { Walkers }

pub view Picture() {
  <div class="frame">
    <div class="picture" tabindex="-1">
      <div class="grainy"><Print/></div>
      for room in Room.all { <RoomName room={room}/> }
      for thing in Thing.all if state.game.can_enter(thing.room) { <ThingButton thing={thing}/> }
      <PerNight>
        for latch in state.openable { <LatchButton latch={latch}/> }
      </PerNight>
    </div>
  </div>
}

view Print() {
  <svg
    viewBox="0 0 {picture_width} {picture_height}"
    role="img"
    aria-label="The house this morning, with your car outside"
  >
    <Shell/>
    <g class="blue"><Car/></g>
    <LastNight/>
    <g class="pink plate car" class.in-register={state.game.phase() == :found}><Car/></g>
    for room in Room.all {
      <RoomPrint room={room}/>
      if not state.game.can_enter(room) {
        <rect
          class="shut"
          x={corner(room).x}
          y={corner(room).y}
          width={room_width}
          height={room_height}
        />
      }
    }
    <Latches/>
    <Walkers/>
  </svg>
}

// It's laid over the grain, which would eat such small print.
view RoomName(room: Room) {
  <span
    class="tag room-name"
    style.left="{percent(corner(room).x, picture_width)}%"
    style.top="{percent(corner(room).y + 5, picture_height)}%"
  >
    {room.title}
  </span>
}

// It reaches down through the floor, where its label is.
view ThingButton(thing: Thing) {
  area = thing_area(thing)

  <Hotspot
    area={Area { ..area, height: corner(thing.room).y + room_height + 18 - area.y }}
    class="thing is-{state.game.fit(thing).name}"
    aria-label="Look at the {thing.name}"
    aria-pressed={leaves.current == :close_up and leaves.examined == thing}
    on.click={leaves.examine(thing)}
  >
    <span class="tag">{thing.name}</span>
  </Hotspot>
}

view LatchButton(latch: Latch) {
  <Hotspot
    area={latch_area(latch)}
    class="latch"
    aria-label="Pull open the {latch.title}"
    on.click={moves.open(latch)}
  >
    <span class="tag">"open"</span>
  </Hotspot>
}

view Hotspot(area: Area, children: view(), ...button) {
  <button
    class="plain hotspot"
    style.left="{percent(area.x, picture_width)}%"
    style.top="{percent(area.y, picture_height)}%"
    style.width="{percent(area.width, picture_width)}%"
    style.height="{percent(area.height, picture_height)}%"
    ...
  >
    children()
  </button>
}

fn percent(part: Int, whole: Int) -> F64 { 100.0 * F64(part) / F64(whole) }
