// Where everything is in the picture, which shows the house with its front taken off.
import ../rules/house { Room }

pub const picture_width = 1220
pub const picture_height = 660
pub const room_width = 330
pub const room_height = 240

pub data Point { x: Int, y: Int }

// A room's drawings are measured from its top left corner. Its wall meets its floor at y = 200.
pub table corner(room: Room) -> Point {
  :bathroom   => Point { x: 24, y: 128 }
  :landing    => Point { x: 366, y: 128 }
  :bedroom    => Point { x: 708, y: 128 }
  :kitchen    => Point { x: 24, y: 386 }
  :hall       => Point { x: 366, y: 386 }
  :front_room => Point { x: 708, y: 386 }
}
