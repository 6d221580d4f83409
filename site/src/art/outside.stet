// The shell of the house, and the street that it stands in.
pub view Shell() {
  <g class="blue">
    <Sky/>
    <path class="tint" d="M838 60v-46h58v46z"/>
    <path class="solid" d="M833 10h68v8h-68zM848 2h12v8h-12zM874 2h12v8h-12z"/>
    <path class="solid" d="M2 116l108-84h842l108 84z"/>
    <Slates/>
    <circle class="paper" cx="531" cy="74" r="24"/>
    <path d="M507 74h48M531 50v48"/>
    <rect class="solid" x="12" y="116" width="1038" height="528"/>
    <rect class="tint unlined" x="0" y="640" width="1220" height="20"/>
    <path d="M0 640h1220"/>
    <StreetLamp/>
  </g>
}

view Sky() {
  <circle class="pale" cx="1142" cy="84" r="38"/>
  for ray in 0..16 {
    <path d="M1142 36v-10" transform="rotate({ray * 360 / 16} 1142 84)"/>
  }
  <path class="paper" d="M1078 206a15 15 0 0 1 18-20a22 22 0 0 1 42-4a16 16 0 0 1 24 24z"/>
  <path d="M20 40q8-8 14 1q7-9 15-2M52 18q6-6 11 1q5-7 11-2M1168 252q6-6 11 1q5-7 11-2"/>
}

view Slates() {
  for course in 0..4 {
    start = 112 - course * 24
    <path class="knockout" d="M{start} {43 + course * 18}{"q8 12 16 0".repeat(52 + course * 3)}"/>
  }
}

view StreetLamp() {
  <path class="thick" d="M1200 640v-280q0-34-30-34t-30 22"/>
  <path class="solid" d="M1124 364q2-18 16-18t16 18z"/>
  <path d="M1133 365a7 7 0 0 0 14 0"/>
}

// You remember a moon where the sun is, and rain under the street lamp.
pub view LastNight() {
  <g class="pink">
    <path class="flat" d="M1146 52a40 40 0 1 0 28 60a34 34 0 0 1-28-60z"/>
    <path class="pale unlined" d="M1126 366h28l42 150h-124z"/>
    for drop in 0..22 {
      <path d="M{1074 + drop * 47 % 130} {216 + drop * 13}l-5 14"/>
    }
  </g>
}

pub view Car() {
  <path class="solid" d="M1076 614h18v24h-18zM1168 614h18v24h-18z"/>
  <path
    class="tint"
    d="M1068 614v-26q0-14 12-20l9-30q3-10 14-10h56q11 0 14 10l9 30q12 6 12 20v26z"
  />
  <path class="paper" d="M1090 567l7-26q1-5 7-5h54q6 0 7 5l7 26z"/>
  <path d="M1101 567a11 11 0 0 1 22 0M1131 536v7M1125 544h12M1078 564h-9M1184 564h9"/>
  <circle class="paper" cx="1086" cy="590" r="9"/>
  <circle class="paper" cx="1176" cy="590" r="9"/>
  <path class="paper" d="M1104 604q2-18 10-18h34q8 0 10 18zM1108 592h46M1106 598h50"/>
  <rect class="paper" x="1063" y="609" width="136" height="9" rx="4"/>
}
