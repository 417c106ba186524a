// The parts of the room that no spell touches. `hour` counts from noon, and dusk is at 6.
import ./blend { mix, ramp }

pub view Paints() {
  <defs>
    <radialGradient id="glow">
      <stop offset="0" stop-color="#ffe9a3" stop-opacity="0.85"/>
      <stop offset="1" stop-color="#ffe9a3" stop-opacity="0"/>
    </radialGradient>
    <radialGradient id="aura">
      <stop offset="0.3" stop-color="#e9f6ff" stop-opacity="0.7"/>
      <stop offset="1" stop-color="#c9b8ff" stop-opacity="0"/>
    </radialGradient>
    <linearGradient id="sunset" x2="0" y2="1">
      <stop offset="0" stop-color="#5b4a9e"/>
      <stop offset="0.5" stop-color="#ef7f7a"/>
      <stop offset="0.8" stop-color="#ffc46b"/>
    </linearGradient>
    <pattern id="wallpaper" width="64" height="72" patternUnits="userSpaceOnUse">
      <rect width="64" height="72" fill="#7fa9a3"/>
      <rect width="32" height="72" fill="#78a39e"/>
      <path d="M16 11 l3 7 l-3 7 l-3 -7 z M48 47 l3 7 l-3 7 l-3 -7 z" fill="#9cc0b7"/>
    </pattern>
  </defs>
}

pub view Backdrop(hour: F64) {
  dusk = ramp(hour, 1.5, 6.5)

  <rect width="960" height="410" fill="url(#wallpaper)"/>
  <Woodwork/>
  <Furniture/>
  <rect width="960" height="560" fill="#3a1f55" opacity={dusk * 0.42}/>
  <Sunbeam hour={hour} dusk={dusk}/>
  <Outlook hour={hour} dusk={dusk}/>
  <WallClock hour={hour}/>
}

view Woodwork() {
  <rect width="960" height="22" fill="#6b4634"/>
  <rect y="352" width="960" height="60" fill="#5d8782"/>
  <rect y="346" width="960" height="9" fill="#e9dcc0"/>
  <rect y="410" width="960" height="150" fill="#b98656"/>
  <rect y="400" width="960" height="13" fill="#e9dcc0"/>
  <path
    d="M0 438 H960 M0 470 H960 M0 510 H960 M150 413 l-8 25 M420 413 l-2 25 M760 413 l6 25 M270 438 l-7 32 M880 438 l12 32 M60 470 l-16 40 M190 510 l-14 50"
    stroke="#9c6c42"
    stroke-width="2"
  />
  <ellipse cx="560" cy="516" rx="392" ry="58" fill="#84475f"/>
  <ellipse
    cx="560"
    cy="516"
    rx="368"
    ry="47"
    fill="none"
    stroke="#d9a877"
    stroke-width="3"
    stroke-dasharray="12 9"
  />
  <ellipse cx="560" cy="516" rx="330" ry="35" fill="#95546d"/>
}

view Furniture() {
  <g fill="#7a4f36">
    <path d="M630 170 v30 l26 -30 z M890 170 v30 l-26 -30 z"/>
    <path d="M466 336 h14 l-3 108 h-8 z M620 336 h14 l-3 108 h-8 z"/>
    <rect x="466" y="334" width="168" height="18"/>
    <rect x="752" y="210" width="116" height="14" rx="5"/>
  </g>
  <g fill="#9a6745">
    <rect x="600" y="160" width="320" height="13" rx="4"/>
    <rect x="448" y="322" width="204" height="15" rx="5"/>
  </g>
  <g fill="#e2c48a">
    <circle cx="550" cy="344" r="3"/>
    for x in [770, 810, 850] { <circle cx={x} cy="217" r="4"/> }
  </g>
  <rect x="884" y="104" width="13" height="56" rx="2" fill="#5f6f94"/>
  <rect x="899" y="114" width="15" height="46" rx="2" fill="#94606c"/>
  <Herbs/>
}

view Herbs() {
  for (x, drop) in [(48, 30), (92, 52), (134, 22)] key x {
    <g transform="translate({x} {22 + drop})">
      <path d="M0 0 V{-drop}" stroke="#e9dcc0" stroke-width="2"/>
      <path
        d="M0 0 Q-24 26 -14 52 Q-4 34 0 0 Q-10 36 0 62 Q10 36 0 0 Q4 34 14 52 Q24 26 0 0"
        fill="#4d7560"
      />
    </g>
  }
}

view Sunbeam(hour: F64, dusk: F64) {
  shift = mix(-30, 210, hour / 6.0)

  <path
    d="M214 276 H398 L{440.0 + shift * 1.3} 500 H{190.0 + shift} Z"
    fill="hsl({mix(52, 26, dusk)} 100% 78%)"
    opacity="0.17"
  />
}

view Outlook(hour: F64, dusk: F64) {
  pane = "M214 276 V144 A92 92 0 0 1 398 144 V276 Z"

  <path d={pane} fill="#a9dcf5"/>
  <path d={pane} fill="url(#sunset)" opacity={dusk}/>
  <circle
    cx={mix(338, 252, hour / 6.0)}
    cy={104.0 + 3.1 * hour * hour}
    r="21"
    fill="hsl({mix(50, 36, dusk)} 100% 76%)"
  />
  <path
    d="M214 276 V226 Q262 196 310 228 Q356 212 398 222 V276 Z"
    fill="hsl({mix(112, 250, dusk)} 26% {mix(60, 36, dusk)}%)"
  />
  <path d="M306 52 V276 M214 150 H398" stroke="#f3e8cf" stroke-width="6"/>
  <path d={pane} fill="none" stroke="#f3e8cf" stroke-width="12"/>
  <rect x="194" y="274" width="224" height="15" rx="5" fill="#f3e8cf"/>
}

view WallClock(hour: F64) {
  <g class="clock" transform="translate(506 128)" stroke="#3b2a3f" stroke-linecap="round">
    <circle r="46" fill="#7a4f36" stroke="none"/>
    <circle r="38" fill="#fdf3dc" stroke="none"/>
    for mark in 0..12 {
      <path d="M0 -33 v4" transform="rotate({mark * 30})" stroke-width="2"/>
    }
    <path
      class="hour-hand"
      d="M0 0 V-19"
      transform="rotate({(hour * 30.0).to_fixed(1)})"
      stroke-width="5"
    />
    <path d="M0 0 V-28" transform="rotate({(hour * 360.0).to_fixed(1)})" stroke-width="2.5"/>
    <circle r="3" fill="#e2a93b"/>
  </g>
}
