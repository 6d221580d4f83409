import ./figure { FigureScreen }

// The halftone screens and wallpapers that inks.css fills shapes with. A page draws them once.
pub view Screens(their_ink: F64) {
  <svg class="screens" aria-hidden="true">
    <defs>
      <g class="blue">
        <Halftone id="blue-pale" radius={0.7}/>
        <Halftone id="blue-tint" radius={1.35}/>
        <Wallpapers/>
      </g>
      <g class="pink">
        <Halftone id="pink-pale" radius={0.95}/>
        <Halftone id="pink-tint" radius={1.7}/>
        <FigureScreen id="your-ink" ink={1.0 - their_ink}/>
      </g>
      <g class="yellow">
        <Halftone id="yellow-pale" radius={1.3}/>
        <Halftone id="yellow-tint" radius={1.9}/>
        <FigureScreen id="their-ink" ink={their_ink}/>
      </g>
    </defs>
  </svg>
}

view Halftone(id: Literal, radius: F64) {
  <pattern id={id} width="4" height="4" patternUnits="userSpaceOnUse" patternTransform="rotate(27)">
    <rect class="blank" x="-1" y="-1" width="6" height="6"/>
    <circle class="flat" cx="2" cy="2" r={radius}/>
  </pattern>
}

view Wallpapers() {
  <Wallpaper id="paper-hall" size={22} motif="M5 0v22M9 0v22"/>
  <Wallpaper id="paper-kitchen" size={30} motif="M5 8h6M8 5v6M20 23h6M23 20v6"/>
  <Wallpaper id="paper-front_room" size={30} motif="M15 0q-15 15 0 30q15-15 0-30M15 12v6"/>
  <Wallpaper id="paper-landing" size={22} motif="M0 14l11-7l11 7"/>
  <Wallpaper id="paper-bathroom" size={25} motif="M0 1h25M1 0v25"/>
  <Wallpaper id="paper-bedroom" size={36} motif="M9 14v-9M5 7l4 5l4-5M27 32v-9M23 25l4 5l4-5"/>
}

view Wallpaper(id: Literal, size: Int, motif: Str) {
  <pattern id={id} width={size} height={size} patternUnits="userSpaceOnUse">
    <path class="thin" d={motif}/>
  </pattern>
}
