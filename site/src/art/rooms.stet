// The parts of each room that nobody touched last night.
import ../rules/house { Room }
import ./plan { room_height, room_width }

pub view Walls(room: Room) {
  <rect class="blank" width={room_width} height={room_height}/>
  <rect class="wallpaper of-{room.name}" width={room_width} height="190"/>
}

pub view Furniture(room: Room) {
  <path class="paper thin" d="M0 190h330v50h-330zM0 200h330"/>
  for board in 1..11 {
    <path class="thin faint" d="M{board * 30} 200l{board * 5 - 27} 40"/>
  }
  match room {
    :hall => <Staircase/>
    :kitchen => <Kitchen/>
    :front_room => <FrontRoom/>
    :landing => <GrandfatherClock/>
    :bathroom => <Bathroom/>
    :bedroom => <Bedroom/>
  }
}

view Staircase() {
  <path class="tint" d="M200 200{"v-20h13".repeat(10)}v200z"/>
  <path class="thick" d="M204 132l86-132"/>
  for step in 0..7 {
    <path d="M{206 + step * 13} {180 - step * 20}v-51"/>
  }

  // One pair of boots, and room for another.
  <path class="paper" d="M262 170h11v24q9 2 9 9h-20zM277 170h11v24q9 2 9 9h-20z"/>
}

view Kitchen() {
  <path class="tint" d="M10 134h102v68h-102z"/>

  // A rail of pans.
  <path d="M16 34h92M30 34v14M62 34v12M92 34v26"/>
  <circle class="solid" cx="30" cy="59" r="11"/>
  <circle class="tint" cx="62" cy="60" r="14"/>
  <path class="paper" d="M85 60h14a7 7 0 0 1-14 0z"/>

  // The lamp over the table.
  <path d="M174 0v42M168 64a6 6 0 0 0 12 0"/>
  <path class="solid" d="M150 63q4-22 24-22t24 22z"/>
}

view FrontRoom() {
  <path class="tint" d="M22 146h96v38h-96z"/>
  <path class="thick" d="M32 185l-4 17M108 185l4 17"/>

  // A seascape over the mantelpiece, and a shelf with half of its books gone.
  <rect class="paper thick" x="152" y="30" width="70" height="50"/>
  <path class="tint thin" d="M152 62q9-6 18 0t17 0t18 0t17 0v18h-70z"/>
  <circle class="thin" cx="204" cy="45" r="5"/>
  <path class="thick" d="M28 66h84"/>
  <path class="tint" d="M33 65v-26h8v26zM50 65v-23h8v23z"/>
  <path class="paper" d="M41 65v-30h9v30zM70 65l-11-21l7-4l11 22z"/>
}

view GrandfatherClock() {
  <path class="tint" d="M134 202v-26h4v-88h-5v-32q0-20 20-20t20 20v32h-5v88h4v26z"/>
  <circle class="paper" cx="153" cy="62" r="15"/>
  <path d="M153 51v11l-7 4"/>
  <rect class="paper" x="144" y="96" width="18" height="70" rx="9"/>
  <path d="M153 96v50"/>
  <circle class="solid" cx="153" cy="150" r="4"/>
}

view Bathroom() {
  <path class="tint" d="M208 146h90v38h-90z"/>
  <path class="thick" d="M214 185v17M292 185v17"/>

  // The shower curtain, pushed back.
  <path class="thick" d="M0 32h186v-32"/>
  <path class="pale" d="M140 36h42q-4 50 2 100q-8 5-14 0t-14 0t-10-2q6-50-6-98z"/>
  <path class="thin" d="M154 36q7 50 2 100M168 36q2 50 2 100"/>
}

view Bedroom() {
  <path class="tint" d="M126 150h48v36h-48z"/>
  <path class="thick" d="M131 187v15M169 187v15M150 149v-20M142 148h16"/>
  <path class="pale" d="M141 106h18l7 23h-32z"/>

  // One picture, and the place where another hung.
  <rect class="paper thick" x="210" y="34" width="32" height="40"/>
  <path class="tint thin" d="M210 74v-10l11-14l8 10l5-5l8 9v10z"/>
  <rect class="paper thin dashed" x="260" y="34" width="32" height="40"/>
  <circle class="flat" cx="276" cy="27" r="2"/>
}
