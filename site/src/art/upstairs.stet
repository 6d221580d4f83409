// The things upstairs, each as it's left by the three ways that prose/acts.stet describes.
// The shape that gives a way away quotes its evidence in `data-sign`, which the tests read back.
import ../rules/house { Way }

pub view Stairs(way: Way) {
  <path class="tint" d="M232 202h82l6 14h-88z"/>
  <path d="M244 148v54M257 148v54M270 148v54M283 148v54M296 148v54M309 148v54"/>
  <path class="paper" d="M230 142h84v7h-84z"/>
  <path class="paper" d="M222 216v-80h10v80zM227 136a7 7 0 1 1 .1 0"/>
  <path d="M280 0v70"/>
  <path class="paper" d="M276 70h8v6a10 10 0 1 1-8 0z"/>
  if way == :first {
    <g data-sign="the picture crooked" transform="rotate(24 220 62)"><Photograph/></g>
  } else {
    <Photograph/>
  }
  if way == :second {
    <path class="thin" d="M262 85h-9M298 85h9M280 103v9M267 98l-6 6M293 98l6 6"/>
    <path
      data-sign="moths"
      class="solid thin"
      d="M260 66l-7-6v9l13-6v8zM300 64l-5-7l-2 8l14-2l-3 8z"
    />
  }
  if way == :third {
    <path data-sign="shoes" class="paper" d="M204 205v-15q-6 4-11 0q-5 7-14 8q-5 2-4 7z"/>
    <path class="paper" d="M216 215v-15q-6 4-11 0q-5 7-14 8q-5 2-4 7z"/>
    <path class="thick" d="M176 206h10M188 216h27"/>
  }
}

view Photograph() {
  <path class="thin" d="M208 74l12-12l12 12"/>
  <rect class="paper thick" x="200" y="74" width="40" height="34"/>
  <path
    class="tint thin"
    d="M205 107q8-18 15 0q8-18 15 0zM213 94a5 5 0 1 1 .1 0M227 94a5 5 0 1 1 .1 0"
  />
}

pub view Cat(way: Way) {
  <path class="pale" d="M28 202v-36h92v36zM28 174h92M70 174v8h8v-8"/>
  match way {
    :first => {
      <path class="thick" d="M100 158q18 0 12-22"/>
      <path data-sign="round as a loaf" class="tint" d="M46 165q-6-38 30-38t28 38z"/>
      <CatFace x={52} y={138} tilt={0}/>
      <path class="paper" d="M82 206h26l4 10h-34zM86 200h18M91 196v8M97 196v8"/>
    }
    :second => {
      <path data-sign="on a towel" class="paper" d="M38 164h72v26h-72zM38 182h72"/>
      <path
        class="tint"
        d="M50 164l-8-8l7-3l-7-9l9-1l-3-11l10 1l2-11h28l2 11l10-1l-3 11l9 1l-7 9l7 3l-8 8z"
      />
      <CatFace x={74} y={120} tilt={0}/>
    }
    :third => {
      <path
        class="thick"
        d="M64 150l-4-18l4-2M75 148v-18l4-1M92 148l3-18l4 1M102 152l8-14M106 162q16 0 18 14"
      />
      <ellipse class="tint" cx="80" cy="155" rx="28" ry="10"/>
      <CatFace x={46} y={152} tilt={-70}/>
      <path class="thin" d="M38 122h7l-7 8h7M47 106h9l-9 10h9"/>
      <path class="thin" d="M40 172q-10 16 4 24t-2 14q20 8 36 0"/>
      <path data-sign="a cork" class="paper" d="M78 205h15v9h-15z"/>
    }
  }
}

view CatFace(x: Int, y: Int, tilt: Int) {
  <g transform="translate({x} {y}) rotate({tilt})">
    <path class="paper" d="M-14-4v-16l9 8h10l9-8v16q3 16-14 16t-14-16z"/>
    <path
      class="thin"
      d="M-9-2q3 3 6 0M3-2q3 3 6 0M-2 4h4l-2 2zM-10 4h-11M10 4h11M-10 7l-9 3M10 7l9 3"
    />
  </g>
}

pub view Bath(way: Way) {
  <path class="thick" d="M26 142v-20q0-7 8-7t8 8"/>
  match way {
    :first => for i in 0..6 {
      <circle
        data-sign="bubbles"
        class="paper thin"
        cx={54 + i * 9}
        cy={136 - i * i % 5 * 5}
        r={9 - i * i % 5}
      />
    }
    :second => {
      <path data-sign="a cushion" class="tint" d="M96 140q10-14 8-32q18 8 36 4q-6 14-2 32z"/>
      <circle class="paper thin" cx="120" cy="128" r="3"/>
    }
    :third => {
      <path class="paper" d="M70 126l18-26l18 26zM88 100v26"/>
      <path data-sign="afloat" class="paper" d="M58 122l30 5l30-5l-13 18h-34z"/>
      <path class="tint thin" d="M44 141{"q6-8 12 0".repeat(8)}z"/>
    }
  }
  <path class="thick" d="M44 192q0 10-8 12M144 192q0 10 8 12"/>
  <path class="paper" d="M19 148h150q-2 46-36 46h-78q-34 0-36-46z"/>
  <path class="pale unlined" d="M28 174h132q-8 18-27 18h-78q-19 0-27-18z"/>
  <rect class="paper" x="13" y="141" width="162" height="8" rx="4"/>
  <path class="tint" d="M152 141v-14l3-2v-5h10v5l3 2v14z"/>
  if way == :first { <path class="tint" d="M108 139h32v44h-32zM108 174h32"/> }
}

pub view Mirror(way: Way) {
  <ellipse class="tint" cx="253" cy="70" rx="37" ry="43"/>
  <ellipse class="paper" cx="253" cy="70" rx="30" ry="36"/>
  <path class="thick" d="M253 130v-9h7"/>
  <path class="paper" d="M225 130h56q-3 16-18 16h-20q-15 0-18-16zM286 145l-2-22h12l-2 22z"/>
  match way {
    :first => {
      <path class="thin" d="M240 50l9-8M243 54l12-11"/>
      <path
        data-sign="a word"
        d="M231 62v20q4-16 8 0M243 77q9-4 3-6q-6 4-1 11h4M254 62v20M260 62v20M269 72a4 5 0 1 0 .1 0"
      />
    }
    :second => {
      <path class="paper" d="M222 32q31-14 62 0l6 72q-37 8-74 0z"/>
      <path data-sign="stripy" class="thick" d="M222 48h62M221 63h64M220 78h66M219 93h68"/>
    }
    :third => {
      <path class="thin" d="M240 66l20-20M244 76l24-24"/>
      <path d="M234 120q4 3 0 7M243 117q4 3 0 7M269 119q4 3 0 7M240 134q4 3 0 7M262 134q4 3 0 7"/>
      <path
        data-sign="nail scissors"
        d="M209 137l11-24M218 137l-11-24M208 137a4 4 0 1 0 .1 0M219 137a4 4 0 1 0 .1 0"
      />
    }
  }
}

pub view Window(way: Way) {
  <rect class="paper thick" x="38" y="48" width="68" height="86"/>
  <path class="paper" d="M30 134h84v7h-84z"/>
  match way {
    :first => {
      <path class="pale" d="M38 48h68v46h-68zM72 48v46M38 86h68"/>
      <path
        class="tint"
        d="M28 42h18q0 50-22 78l-8-8q14-30 12-70zM98 42h18q0 36 16 52l-12 10q-22-22-22-62z"
      />
      <path class="thin" d="M52 108q10-5 20 0t20 0M56 120q10-5 20 0t20 0"/>
      <ellipse data-sign="carpet is soaked" class="tint thin" cx="72" cy="209" rx="30" ry="5"/>
    }
    :second => {
      <path
        data-sign="Morning has come everywhere but here"
        class="tint"
        d="M28 42h88v104{"q-11 7-22 0".repeat(4)}z"
      />
      <path d="M72 42v104M50 60v86M94 60v86"/>
    }
    :third => {
      <path d="M38 84h68M72 48v36"/>
      <path class="tint" d="M28 42h22q0 40-14 58l4 32h-12zM116 42h-22q0 40 14 58l-4 32h12z"/>
      <path data-sign="a stub of wax" class="paper" d="M62 134q4-2 4-6v-12h12v12q0 4 6 6z"/>
      <path class="solid thin" d="M72 96q-9 14 0 16q9-2 0-16z"/>
    }
  }
  <path class="thick" d="M24 41h96"/>
}

pub view Book(way: Way) {
  <path class="tint" d="M188 150v-36q62-34 124 0v36z"/>
  <path class="thick" d="M187 106v44M313 106v44M186 198v12M314 198v12"/>
  <rect class="paper" x="194" y="126" width="52" height="24" rx="9"/>
  if way == :second {
    <path data-sign="pillow has corners" class="solid" d="M252 149l2-13l56 3l-1 10z"/>
    <rect
      class="paper"
      x="258"
      y="116"
      width="48"
      height="24"
      rx="9"
      transform="rotate(7 282 128)"
    />
    <path class="knockout" d="M257 144l48 2"/>
  } else {
    <rect class="paper" x="254" y="126" width="52" height="24" rx="9"/>
  }
  <path class="pale" d="M187 150h126l7 26v24h-140v-24z"/>
  <path class="paper" d="M187 150h126l3 10h-132z"/>
  if way == :first {
    <path data-sign="a tent" class="paper" d="M214 186l16-26l16 26l-16-9z"/>
    <path class="solid" d="M230 160l26-4l16 25l-26 5z"/>
  }
  if way == :third {
    <g data-sign="string" transform="rotate(-8 250 174)">
      <rect class="paper" x="226" y="158" width="50" height="32"/>
      <path
        class="thin"
        d="M240 158v32M226 170h50M240 170q-12-12-8 0q20 0 14-7zM249 178h20M249 184h9"
      />
    </g>
  }
}
