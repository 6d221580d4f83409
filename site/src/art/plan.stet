// Where everything is in the picture, which shows the house with its front taken off.
import ../rules/house { Room, Thing }
import ../rules/latch { Latch }

pub const picture_width = 1220
pub const picture_height = 660
pub const room_width = 330
pub const room_height = 240

pub data Point { x: Int, y: Int }
pub data Area { x: Int, y: Int, width: Int, height: Int }

pub fn Area.middle(self) -> Point { Point { x: @x + @width / 2, y: @y + @height / 2 } }

// A room's drawings are measured from its top left corner. Its wall meets its floor at y = 200.
pub table corner(room: Room) -> Point {
  :bathroom   => Point { x: 24, y: 128 }
  :landing    => Point { x: 366, y: 128 }
  :bedroom    => Point { x: 708, y: 128 }
  :kitchen    => Point { x: 24, y: 386 }
  :hall       => Point { x: 366, y: 386 }
  :front_room => Point { x: 708, y: 386 }
}

fn within(room: Room, x: Int, y: Int, width: Int, height: Int) -> Area {
  Area { x: corner(room).x + x, y: corner(room).y + y, width, height }
}

pub table thing_area(thing: Thing) -> Area {
  :coat   => within(:hall, 20, 60, 82, 160)
  :post   => within(:hall, 104, 60, 80, 160)
  :tap    => within(:kitchen, 6, 76, 112, 120)
  :cup    => within(:kitchen, 122, 84, 102, 124)
  :chair  => within(:kitchen, 228, 44, 82, 168)
  :record => within(:front_room, 20, 72, 106, 146)
  :fire   => within(:front_room, 132, 96, 110, 122)
  :fern   => within(:front_room, 246, 66, 78, 156)
  :stairs => within(:landing, 186, 56, 124, 162)
  :cat    => within(:landing, 22, 96, 106, 122)
  :bath   => within(:bathroom, 10, 90, 170, 120)
  :mirror => within(:bathroom, 200, 24, 106, 140)
  :window => within(:bedroom, 20, 34, 104, 140)
  :book   => within(:bedroom, 180, 92, 142, 120)
}

pub table latch_area(latch: Latch) -> Area {
  :kitchen_door    => within(latch.room, -25, 84, 38, 156)
  :front_room_door => within(latch.room, 317, 84, 38, 156)
  :stair_gate      => within(latch.room, 192, 146, 52, 58)
  :bathroom_door   => within(latch.room, -25, 84, 38, 156)
  :bedroom_door    => within(latch.room, 317, 84, 38, 156)
  :kitchen_drawer  => within(latch.room, 20, 165, 82, 24)
  :sideboard       => within(latch.room, 30, 153, 80, 24)
  :washstand       => within(latch.room, 216, 153, 74, 24)
  :bedside_drawer  => within(latch.room, 131, 156, 38, 24)
}

// What's shown when a thing is looked at closely. It stops at the room's walls, except for the
// chair, which would then be mistaken for a picture of the table.
pub fn close_up_of(thing: Thing) -> Area {
  (width, height) = (300, 180)
  (middle, room) = (thing_area(thing).middle(), corner(thing.room))
  centered = middle.x - width / 2
  Area {
    x: if thing == :chair { centered } else { centered.clamp(room.x, room.x + room_width - width) },
    y: (middle.y - height / 2).clamp(room.y, room.y + room_height - height),
    width,
    height,
  }
}

pub fn Area.takes_in(self, room: Room) -> Bool {
  @x - room_width < corner(room).x < @x + @width
    and @y - room_height < corner(room).y < @y + @height
}

// The whole width of a room, at the height where people are.
pub fn eye_level(room: Room) -> Area { within(room, 0, 40, room_width, 190) }

pub fn on_floor(room: Room, x: Int) -> Point {
  Point { x: corner(room).x + x, y: corner(room).y + 226 }
}

// Where someone stands to be beside a thing without hiding it.
pub table standing_place(thing: Thing) -> Point {
  :coat   => on_floor(:hall, 100)
  :post   => on_floor(:hall, 184)
  :tap    => on_floor(:kitchen, 118)
  :cup    => on_floor(:kitchen, 228)
  :chair  => on_floor(:kitchen, 304)
  :record => on_floor(:front_room, 134)
  :fire   => on_floor(:front_room, 240)
  :fern   => on_floor(:front_room, 312)
  :stairs => on_floor(:landing, 180)
  :cat    => on_floor(:landing, 130)
  :bath   => on_floor(:bathroom, 186)
  :mirror => on_floor(:bathroom, 306)
  :window => on_floor(:bedroom, 112)
  :book   => on_floor(:bedroom, 194)
}
