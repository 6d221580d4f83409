const head = "M-4-122q-9-4-8-15q1-12 13-12q11 0 11 12l3 6l-3 1q0 8-8 8z"
const coat = "M-5-122h10l11 9q5 22 4 44l-5 2l3 27h-40l4-27l-4-2q-1-24 5-44z"
const legs = "M-14-40h11l-1 34l8 3v3h-17zM1-40h11v34l9 3v3h-18z"
const details = "M-5-122l7 18l3-18M2-104v64M-12-104l-3 34l7-3M-12-136q12 1 19-10M7-135v1"

// Both figures are the same shape. `ink` goes from 0 to 1, and the less there is, the more of the
// room shows through.
pub view Figure(ink: F64) {
  <path class="cutout" d="{legs}{coat}{head}" opacity={min(1.0, 0.45 + 0.9 * ink)}/>
  <path class="screened" d="{legs}{coat}{head}"/>
  <path class="features" d="{legs}{coat}{head}{details}" opacity={min(1.0, 0.3 + 1.4 * ink)}/>
}

// The halftone that a figure is filled with. More ink swells its dots until they meet.
pub view FigureScreen(id: Literal, ink: F64) {
  <pattern id={id} width="5" height="5" patternUnits="userSpaceOnUse" patternTransform="rotate(45)">
    <circle class="flat" cx="2.5" cy="2.5" r={1.2 + 2.6 * ink}/>
  </pattern>
}
