// The things downstairs, each as it's left by the three ways that prose/acts.stet describes.
// The shape that gives a way away quotes its evidence in `data-sign`, which the tests read back.
import ../rules/house { Way }

pub view Coat(way: Way) {
  <rect class="paper" x="30" y="62" width="66" height="9"/>
  <path d="M54 67v9M84 67v9q0 5 5 3"/>
  match way {
    :first => {
      <HangingCoat/>
      <ellipse data-sign="one neat puddle" class="tint thin" cx="54" cy="209" rx="20" ry="4"/>
      <path d="M48 180v3M60 186v3"/>
    }
    :second => {
      <path
        data-sign="the shape of the floor"
        class="tint"
        d="M24 212q-2-14 12-20q4-18 22-16q16 0 20 14l20 14l-5 8l-16-7q2 10-14 9z"
      />
      <path class="paper" d="M44 182l8 14l6-12l10 10l2-14q-14-8-26 2z"/>
      <path class="thin" d="M34 204q10-6 20 2"/>
    }
    :third => {
      <HangingCoat/>
      <path
        data-sign="linings stick out"
        class="paper"
        d="M42 132q-24-4-22 14q10 8 24-4zM66 132q24-4 22 14q-10 8-24-4z"
      />
      <path class="paper thin" d="M56 206l20-3l3 9l-20 3z"/>
      <path class="thick" d="M32 208h4M42 214h4M46 205h3"/>
    }
  }
}

view HangingCoat() {
  <path class="tint" d="M46 78l-15 9l-6 50h9l-2 34h44l-2-34h9l-6-50l-15-9z"/>
  <path class="paper" d="M46 77l-5 11l13 16l13-16l-5-11l-8 10z"/>
  <path class="thin" d="M54 87v84M34 137l3-36M74 137l-3-36"/>
  <path class="thick" d="M59 114v0M59 127v0M59 140v0"/>
}

pub view Post(way: Way) {
  <path class="pale" d="M108 200v-132a35 30 0 0 1 70 0v132z"/>
  <path class="paper" d="M117 72a26 24 0 0 1 52 0zM143 72v-24M143 72l-18-17M143 72l18-17"/>
  <path
    class="thin"
    d="M118 84h21v36h-21zM147 84h21v36h-21zM118 152h21v38h-21zM147 152h21v38h-21z"
  />
  <path class="solid" d="M127 132h32v8h-32zM168 128a3 3 0 1 0 .1 0"/>
  <path class="tint" d="M110 203h66l7 18h-80z"/>
  match way {
    :first => {
      <path class="paper" d="M112 214v-10h28v10zM112 209h28"/>
      <path
        data-sign="two piles"
        class="paper"
        d="M147 214v-25h28v25zM147 209h28M147 204h28M147 199h28M147 194h28"
      />
    }
    :second => {
      <Envelope x={124} y={208} tilt={-14}/>
      <path
        data-sign="a ragged mouth"
        class="paper"
        d="M142 216v-26l6 6l4-9l6 8l5-9l5 9l5-7l4 5v23zM142 216l17-12l18 12"
      />
    }
    :third => <g data-sign="stuffed from the inside">
      <Envelope x={134} y={128} tilt={-32}/>
      <Envelope x={153} y={129} tilt={24}/>
      <Envelope x={143} y={141} tilt={4}/>
    </g>
  }
}

view Envelope(x: Int, y: Int, tilt: Int) {
  <path
    class="paper"
    d="M-14-9h28v18h-28zl14 10l14-10"
    transform="translate({x} {y}) rotate({tilt})"
  />
}

pub view Tap(way: Way) {
  match way {
    :first => {
      <path
        data-sign="full to the lip"
        class="tint thin"
        d="M22 131q5-9 10-3t10 0t10 0t10 0t10 0l4 3z"
      />
      <path class="solid thin" d="M54 110q-5 8 0 9q5-1 0-9z"/>
    }
    :second => {
      <circle data-sign="stands in the rack" class="paper" cx="93" cy="112" r="18"/>
      <circle class="thin" cx="93" cy="112" r="11"/>
      <path d="M77 120v10M85 122v8M93 122v8M101 122v8M109 120v10M113 86v8M109 90h8"/>
    }
    :third => {
      <path data-sign="tulips" d="M94 110v-16M91 110l-11-12M97 110l11-12"/>
      for x in [79, 94, 109] {
        <path class="tint" d="M{x - 5} {84 + (x - 94).abs() / 3}l5 3l5-3q2 11-5 11t-5-11z"/>
      }
      <path class="paper" d="M86 110h16q6 12 1 21h-18q-5-9 1-21z"/>
    }
  }
  <path class="thick" d="M34 130v-28a10 10 0 0 1 20 0v3M27 116h14"/>
  <path class="paper" d="M12 131v-17l4-4v-5h3v5l4 4v17z"/>
  <path class="paper" d="M8 131h106v6h-106z"/>
  <path class="paper" d="M20 131h58v20q0 5-5 5h-48q-5 0-5-5z"/>
}

pub view Cup(way: Way) {
  <path class="thick" d="M136 160l-3 46M212 160l3 46"/>
  <path class="pale" d="M126 146h96v16{"q-6 8-12 0".repeat(8)}z"/>
  <path d="M172 142v0M177 143v0M175 139v0M130 143v0M218 143v0"/>
  match way {
    :first => {
      <Teacup x={152}/>
      <path data-sign="stewed black" class="thick" d="M141 124h22"/>
      <path class="paper thin" d="M146 123q-12-6-13 8M129 131h8v8h-8z"/>
    }
    :second => {
      <Teacup x={149}/>
      <g data-sign="another just like it"><Teacup x={197}/></g>
    }
    :third => {
      <path class="paper" d="M181 142q0-20 14-20t14 20zM176 143h38M190 120h10"/>
      <path
        data-sign="wet leaves"
        d="M207 128q10 0 8 7q-1 3-6 3M142 141l4 2M153 143l3-4M162 140l3 3"
      />
    }
  }
}

view Teacup(x: Int) {
  <g transform="translate({x} 143)">
    <path class="paper" d="M-14-21h28q0 20-14 20t-14-20zM-18 0h36"/>
    <path d="M14-17q8 0 6 6q-2 4-9 4"/>
    <path class="thin" d="M-5-27q-5-5 0-10t0-10M5-27q-5-5 0-10t0-10"/>
  </g>
}

pub view Chair(way: Way) {
  <path class="thick" d="M238 72h68"/>
  <path class="paper" d="M258 70v-20h28v20zM258 60h28"/>
  match way {
    :first => {
      <path class="thick" d="M256 48h32"/>
      <g data-sign="its back to the table" transform="translate(268 206) scale(-1 1)"><Seat/></g>
    }
    :second => {
      <path class="thick" d="M241 68l14-26"/>
      <g transform="translate(270 206)">
        <Seat/>
        <path
          data-sign="heel dents"
          class="solid thin"
          d="M-15-45a5 5 0 0 0 10 0zM0-45a5 5 0 0 0 10 0z"
        />
      </g>
    }
    :third => {
      <path class="thick" d="M256 48h32"/>
      <g data-sign="looking at the ceiling" transform="translate(226 186) rotate(88)"><Seat/></g>
    }
  }
}

view Seat() {
  <path class="paper" d="M-20 0v-38h6v38zM14 0v-44l4-44h6l-4 44v44z"/>
  <path d="M-14-16h28"/>
  <rect class="tint" x="-23" y="-45" width="43" height="10" rx="3"/>
  <path class="tint" d="M12-84h7l-3 26h-7z"/>
  <path class="thin" d="M-8-35l-2 8M0-35l2 6M6-35l-1 9"/>
}

pub view Record(way: Way) {
  <path class="pale" d="M32 124l4-38h50l4 38z"/>
  <path class="thin" d="M48 94v8M44 98h8M72 92v8M68 96h8M61 104v6M58 107h6"/>
  <path class="paper" d="M32 120h58l4 14v11h-66v-11zM28 134h66"/>
  <rect class="paper" x="98" y="114" width="19" height="31"/>
  <circle class="tint thin" cx="107.5" cy="133" r="6"/>
  match way {
    :first => {
      <ellipse class="solid" cx="60" cy="126" rx="22" ry="4"/>
      <path data-sign="still humming" d="M100 106q8-6 16 0M96 99q12-9 24 0M104 88v-13l11-3v13"/>
      <path class="thick" d="M101 88h2M112 85h2"/>
    }
    :second => for i in 0..3 {
      <g data-sign="every sleeve" transform="translate({40 + i * 31} 200) rotate({i * 19 - 16})">
        <rect class="paper" x="-14" y="-14" width="28" height="28"/>
        <circle class="tint thin" r={10 - i * 2}/>
      </g>
    }
    :third => {
      <ellipse class="solid" cx="60" cy="126" rx="22" ry="4"/>
      <path
        data-sign="curly lead"
        class="thin"
        d="M92 141q30 0 30 14{"c8 10-10 12-4 5q3 1 3 4".repeat(5)}q-6 12-30 10"
      />
      <path class="thick" d="M54 206a15 16 0 0 1 30 0"/>
      <path class="paper" d="M50 203h10v14h-10zM78 203h10v14h-10z"/>
    }
  }
}

pub view Fire(way: Way) {
  <path class="tint" d="M140 202v-90h94v90z"/>
  <path class="paper" d="M133 103h108v9h-108zM156 202v-46a31 28 0 0 1 62 0v46z"/>
  <path class="paper" d="M138 202h98l6 14h-110zM146 103v-14h5v14zM223 103v-14h5v14z"/>
  match way {
    :first => {
      <path data-sign="a heap of ash" class="tint" d="M163 201q8-6 14-14q10-9 19 0q6 9 15 14z"/>
      <path class="thin" d="M178 175q-6-7 0-14t0-14M195 175q-6-7 0-14t0-14"/>
    }
    :second => {
      <Logs/>
      <path data-sign="one grey curl" class="paper" d="M172 174q-4-18 8-26l22 4q-8 8-4 22z"/>
      <path class="solid thin" d="M172 174l2-7l5 3l5-5l5 5l8-4l1 8zM181 157l12 2"/>
    }
    :third => {
      <Logs/>
      for i in 0..6 {
        <g
          data-sign="black-headed sticks"
          transform="translate({147 + i * 16} 209) rotate({i * 67})"
        >
          <path d="M-6 0h11"/>
          <circle class="flat" cx="5" r="2.6"/>
        </g>
      }
    }
  }
}

view Logs() {
  <circle class="tint" cx="178" cy="193" r="8"/>
  <circle class="tint" cx="196" cy="193" r="8"/>
  <circle class="tint" cx="187" cy="181" r="8"/>
}

pub view Fern(way: Way) {
  <path class="thick" d="M272 158l-7 46M290 158l7 46M263 156h36"/>
  match way {
    :first => {
      <g transform="translate(281 153)"><PottedFern spread={15}/></g>
      <path
        data-sign="its saucer drips"
        class="solid thin"
        d="M260 163q-5 8 0 9q5-1 0-9zM303 172q-5 8 0 9q5-1 0-9z"
      />
    }
    :second => {
      <g data-sign="The pot isn’t" transform="translate(246 204) rotate(78)">
        <PottedFern spread={13}/>
      </g>
      <path d="M270 218v0M277 221v0M264 222v0M285 219v0"/>
    }
    :third => {
      <g transform="translate(281 153)"><PottedFern spread={26}/></g>
      <path class="tint" d="M266 88q-2-22 9-20l6 3l6-3q11-2 9 20z"/>
      <path data-sign="the brim" class="thick" d="M256 86q25 8 50 0"/>
    }
  }
}

view PottedFern(spread: Int) {
  for frond in -2..=2 {
    <path
      class="paper thin"
      transform="translate(0 -22) rotate({frond * spread})"
      d="M0 0l-6-14l3 1l-5-11l4 1l-3-11l4 2l3-14l3 14l4-2l-3 11l4-1l-5 11l3-1zv-36"
    />
  }
  <path class="tint" d="M-10 0l-4-20h-2v-6h32v6h-2l-4 20zM-14-20h28"/>
}
