// The last pictures: the keys, and the car with whoever is leaving in it.
import ../rules/ending { Ending }
import ./outside { Car }

pub view Departure(ending: Ending) {
  <svg viewBox="915 505 310 140" role="img" aria-label="The keys, and the car ready to go">
    <g class="blue">
      <path class="tint" d="M905 638h330v20h-330z"/>
      <Keys/>
      <Car/>
    </g>
    <g class="pink plate in-register">
      <Car/>
    </g>
    <g
      class={if ending is :handed_back | :passenger | :visitor { "yellow" } else { "pink" }}
      class.plate
      class.in-register
    >
      <circle class="pale unlined" cx="982" cy="571" r="60"/>
      <Keys/>
    </g>
    <Occupant x={if ending == :passenger { 1150 } else { 1112 }} color="var(--pink)"/>
    if ending == :passenger { <Occupant x={1112} color="var(--yellow)"/> }
  </svg>
}

pub view MissingKeys() {
  <svg viewBox="827 505 310 140" role="img" aria-label="A gap in the ink, the shape of your keys">
    <g class="blue">
      <ellipse class="solid" cx="982" cy="575" rx="92" ry="66"/>
      <g class="missing"><Keys/></g>
    </g>
  </svg>
}

view Keys() {
  <g transform="translate(982 548)">
    <path class="tint" transform="rotate(40)" d="M-5 4h10l9 16v34q-14 10-28 0v-34z"/>
    for tilt in [-42, -2] {
      <g transform="rotate({tilt})">
        <path class="paper" d="M-5 26v42l5 6l6-7l-3-4l5-5l-4-4l5-5l-4-4v-19z"/>
        <circle class="paper" cy="15" r="14"/>
        <circle cy="8" r="3"/>
      </g>
    }
    <circle class="thick" cy="-8" r="16"/>
  </g>
}

view Occupant(x: Int, color: Literal) {
  <g class="blue occupant">
    <path d="M{x - 13} 567q1-10 13-10t13 10z" style.fill={color}/>
    <circle cx={x} cy="549" r="8" style.fill={color}/>
  </g>
}
