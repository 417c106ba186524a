// The six small things. Each stands on the origin, and `on` runs from 0 for off to 1 for on.
import ./blend { mix, ramp }

pub view Shoe(on: F64) {
  <path d="M-50 -10 L-48 -64 Q-30 -56 -12 -66 Q-2 -42 26 -36 Q56 -32 56 -10 Z" fill="#d9503f"/>
  <path d="M24 -10 Q24 -28 34 -34 Q56 -28 56 -10 Z" fill="#f08a6c"/>
  <path d="M-49 -40 Q-28 -36 -28 -10" class="fine" fill="none"/>
  <rect x="-54" y="-12" width="114" height="12" rx="5" fill="#f6e7c8"/>
  <Lace d="M-15 -52 L-5 -55 M-9 -42 L3 -46 M1 -34 L12 -39"/>
  <Lace d="M-10 -62 C{mix(-44, -16, on)} {mix(-70, -58, on)} {mix(-18, -22, on)} {mix(6, -54, on)} {mix(-70, -26, on)} {mix(2, -46, on)}"/>
  <Lace d="M-10 -62 C{mix(40, -2, on)} {mix(-74, -62, on)} {mix(-6, 8, on)} {mix(14, -60, on)} {mix(62, 14, on)} {mix(7, -52, on)}"/>
  if on > 0.3 {
    <g class="bow" transform="translate(-10 -63) scale({ramp(on, 0.3, 1.0)})">
      <Lace d="M0 0 C-42 -2 -22 -36 0 0 C20 -38 44 -6 0 0"/>
      <circle r="4.5" class="fine" fill="#fff8e6"/>
    </g>
  }
}

view Lace(d: Str) {
  <path d={d} fill="none" stroke-width="7"/>
  <path d={d} fill="none" stroke="#fff8e6" stroke-width="3.5"/>
}

const loose_yarn = "M30 -4 C10 2 -14 -2 -10 -22 C-6 -44 22 -30 2 -12 C-14 2 -44 -2 -38 -26 C-32 -50 -6 -34 -26 -14 C-40 0 -62 -2 -58 -20 C-54 -34 -36 -20 -64 -3"

pub view Wool(on: F64) {
  radius = mix(13, 35, on)

  <g fill="none" stroke-dasharray="{mix(1, 0.05, on)} 2">
    <path d={loose_yarn} pathLength="1" stroke-width="8"/>
    <path d={loose_yarn} pathLength="1" stroke="#e873b0" stroke-width="4.5"/>
  </g>
  <g transform="translate({mix(40, 0, on)} {-radius}) rotate({on * -360.0})">
    <circle class="ball" r={radius} fill="#e873b0"/>
    <path
      d="M-30 -14 Q0 -24 22 -24 M-33 -2 Q0 -14 30 -14 M-31 10 Q0 -3 33 -3 M-14 6 Q-12 20 -4 32 M-1 2 Q1 18 11 30 M12 0 Q14 14 22 23"
      transform="scale({radius / 35.0})"
      fill="none"
      stroke="#a63d78"
    />
  </g>
}

pub view Cup(on: F64) {
  level = mix(-12, -52, on)
  half = mix(23, 31, on)

  <path d="M30 -50 C60 -56 56 -16 25 -22" fill="none" stroke-width="10"/>
  <path d="M30 -50 C60 -56 56 -16 25 -22" fill="none" stroke="#dff3f4" stroke-width="4.5"/>
  <path d="M-34 -62 L-23 -9 H23 L34 -62 Z" fill="#e9f8f8"/>
  if on > 0.0 {
    <path d="M{-half} {level} L-22 -10 H22 L{half} {level} Z" class="flat tea" fill="#c4691f"/>
  }
  <path d="M-34 -62 L-23 -9 H23 L34 -62 Z" fill="none"/>
  <path d="M-22 -52 L-17 -24" stroke="white" stroke-width="4" opacity="0.75"/>
  <path d="M-44 -9 H44 Q38 0 24 0 H-24 Q-38 0 -44 -9 Z" fill="#58b3e0"/>
  <g opacity={ramp(on, 0.6, 1.0)}>
    <path class="steam" d="M-12 -70 q-8 -8 0 -15 t0 -15 M10 -70 q-8 -8 0 -15 t0 -15"/>
  </g>
}

pub view Candle(on: F64) {
  <circle class="flat" cy="-86" r={70.0 * on} fill="url(#glow)"/>
  <circle cx="34" cy="-17" r="9" fill="none" stroke-width="8"/>
  <circle cx="34" cy="-17" r="9" fill="none" stroke="#e2a93b"/>
  <rect x="-12" y="-66" width="24" height="54" rx="4" fill="#fff3d6"/>
  <path d="M-12 -56 q4 12 8 0 q4 -6 7 4 q4 10 9 -6" class="fine" fill="none"/>
  <path d="M-32 -10 H32 Q28 0 18 0 H-18 Q-28 0 -32 -10 Z" fill="#e2a93b"/>
  <rect x="-17" y="-20" width="34" height="10" rx="3" fill="#e2a93b"/>
  <path d="M0 -66 q0 -6 3 -9" fill="none"/>
  if on > 0.0 {
    <g transform="translate(1 -70) scale({on})">
      <g class="flame">
        <path d="M0 0 C-18 -2 -12 -20 0 -36 C12 -20 18 -2 0 0 Z" class="fine" fill="#ff9d2e"/>
        <path d="M0 -3 C-8 -4 -5 -12 0 -20 C5 -12 8 -4 0 -3 Z" class="flat" fill="#fff2a8"/>
      </g>
    </g>
  }
}

pub view Umbrella(on: F64) {
  half = mix(11, 64, on)
  hem = mix(-38, -70, on)
  shoulder = mix(-70, -114, on)
  dip = mix(-4, 12, on)
  rib = half / 3.0

  <path d="M0 -124 V-12 a10 10 0 0 1 -20 0" fill="none" stroke-width="9"/>
  <path d="M0 -124 V-12 a10 10 0 0 1 -20 0" fill="none" stroke="#c98a4b" stroke-width="3.5"/>
  <path
    class="canopy"
    d="M0 -116 Q{-half * 0.9} {shoulder} {-half} {hem} q{rib} {-dip} {rib * 2.0} 0 q{rib} {-dip} {rib * 2.0} 0 q{rib} {-dip} {rib * 2.0} 0 Q{half * 0.9} {shoulder} 0 -116 Z"
    fill="#f4c53d"
  />
  <path
    d="M0 -116 Q{-rib} {shoulder + 8.0} {-rib} {hem} q{rib} {-dip} {rib * 2.0} 0 Q{rib} {shoulder + 8.0} 0 -116 Z"
    class="fine"
    fill="#fff1bd"
  />
}

pub view Cat(on: F64) {
  tail = "M26 -8 C{mix(66, 60, on)} {mix(-12, -6, on)} {mix(56, 40, on)} {mix(6, -44, on)} {mix(10, 56, on)} {mix(-3, -56, on)}"

  <path d={tail} fill="none" stroke-width="15"/>
  <path d={tail} fill="none" stroke="#f0933f" stroke-width="9"/>
  <ellipse cx="4" cy={mix(-23, -33, on)} rx={mix(44, 29, on)} ry={mix(23, 33, on)} fill="#f0933f"/>
  <path
    d="M10 -44 l-3 12 M22 -41 l-4 11 M32 -34 l-5 8"
    transform="translate({mix(0, -3, on)} {mix(0, -4, on)})"
    stroke="#c2621c"
    stroke-width="4"
  />
  <ellipse cx={mix(-38, -13, on)} cy="-5" rx="10" ry="6" class="fine" fill="#fff3dc"/>
  <ellipse cx={mix(-16, 7, on)} cy="-5" rx="10" ry="6" class="fine" fill="#fff3dc"/>
  <g transform="translate({mix(-28, -4, on)} {mix(-26, -68, on)}) rotate({mix(-12, 0, on)})">
    <CatFace is_awake={on > 0.5}/>
  </g>
  <g opacity={1.0 - ramp(on, 0.0, 0.4)}>
    <path class="steam" d="M-8 -66 h9 l-9 10 h9 M10 -84 h13 l-13 14 h13"/>
  </g>
}

view CatFace(is_awake: Bool) {
  <path
    d="M-22 -6 L-22 -29 L-7 -18 Q0 -20 7 -18 L22 -29 L22 -6 C30 24 -30 24 -22 -6 Z"
    fill="#f0933f"
  />
  if is_awake {
    for x in [-10, 10] {
      <circle cx={x} cy="-3" r="6" class="fine eye" fill="#dff29a"/>
      <path d="M{x} -5 v4"/>
    }
  } else {
    <path d="M-15 -3 q5 5 10 0 M5 -3 q5 5 10 0" class="fine" fill="none"/>
  }
  <path d="M-2 5 h4 l-2 3 z M0 8 q-3 4 -6 2 M0 8 q3 4 6 2" class="fine" fill="none"/>
  <path d="M-18 6 l-14 -1 M-18 9 l-12 4 M18 6 l14 -1 M18 9 l12 4" stroke-width="1.2"/>
}
