// Pip, who stands at the left of the room and casts every spell.
import ./blend { Point, mix }

pub type Mood = eager | sheepish | startled | delighted

// Where the end of the wand is when it's raised.
pub const wand_tip = Point { x: 205, y: 344 }

// `raised` runs from 0, with the wand hanging down, to 1.
pub view Apprentice(mood: Mood, raised: F64) {
  <g class="inked" transform="translate(92 520)" data-mood={mood.name}>
    <ellipse class="flat" rx="62" ry="9" fill="#24142e" opacity="0.25"/>
    <g class="pip" class.hopping={mood == :delighted}>
      <path d="M-30 -14 V0 H-2 Q0 -12 -12 -14 Z M8 -14 V0 H40 Q40 -12 26 -14 Z" fill="#6b4634"/>
      <path d="M-20 -128 Q-48 -70 -50 -14 Q0 -2 50 -14 Q46 -70 20 -128 Z" fill="#6f55b8"/>
      <rect
        x="10"
        y="-48"
        width="20"
        height="18"
        rx="2"
        class="fine"
        fill="#58b3e0"
        transform="rotate(-8 20 -40)"
      />
      <path d="M-22 -116 Q-52 -96 -40 -62 L-20 -70 Z" fill="#5d459f"/>
      <circle cx="-28" cy="-61" r="8" fill="#f3c29b"/>
      <WandArm angle={mix(52, -36, raised)}/>
      <path
        d="M-26 -130 Q0 -118 26 -130 L24 -114 Q4 -104 -6 -110 L-4 -82 H-20 L-22 -114 Z"
        fill="#f4c53d"
      />
      <Head mood={mood}/>
    </g>
  </g>
}

view WandArm(angle: F64) {
  <g class="wand-arm" transform="translate(18 -108) rotate({angle.to_fixed(1)})">
    <path d="M50 0 H114" stroke-width="8"/>
    <path d="M50 0 H100" stroke="#a8692a" stroke-width="3"/>
    <path d="M102 0 H114" stroke="#fff8e6" stroke-width="3"/>
    <circle cx="54" r="8" fill="#f3c29b"/>
    <path d="M0 -9 L48 -11 L46 20 L-2 11 Z" fill="#5d459f"/>
  </g>
}

view Head(mood: Mood) {
  <g transform="translate(2 -156) rotate({if mood == :sheepish { -7 } else { 0 }})">
    <path
      d="M-30 -20 Q-48 4 -36 22 Q-24 26 -20 16 H24 Q40 22 40 4 Q38 -12 28 -20 Z"
      fill="#b5532a"
    />
    <circle r="31" fill="#f3c29b"/>
    <circle class="flat" cx="-14" cy="11" r="6" fill="#ee8f82" opacity="0.7"/>
    <circle class="flat" cx="22" cy="11" r="5" fill="#ee8f82" opacity="0.7"/>
    <Face mood={mood}/>
    <path
      d="M-32 -22 Q-26 -62 -8 -84 Q-24 -92 -42 -80 Q-30 -112 4 -102 Q26 -70 32 -22 Z"
      fill="#6f55b8"
    />
    <path d="M-31 -34 Q0 -42 30 -36 L32 -22 H-32 Z" class="fine" fill="#f4c53d"/>
    <path d="M-58 -12 Q-40 -32 0 -30 Q44 -32 60 -18 Q0 -10 -58 -12 Z" fill="#5d459f"/>
    <path class="flat" d="M4 -74 l3 8 l8 3 l-8 3 l-3 8 l-3 -8 l-8 -3 l8 -3 z" fill="#fff1bd"/>
  </g>
}

view Face(mood: Mood) {
  if mood == :delighted {
    <path d="M-11 2 q5 -8 10 0 M10 2 q5 -8 10 0" fill="none"/>
  } else {
    <path d="M-5 -2 v3 M15 -2 v3" stroke-width="6.5"/>
  }
  match mood {
    :eager => <path d="M-2 14 q7 7 14 0" fill="none"/>
    :sheepish => <path d="M-3 18 q4 -4 8 -1 t8 -1" fill="none"/>
    :startled => <ellipse cx="5" cy="17" rx="5" ry="6" class="fine" fill="#8c3040"/>
    :delighted => <path d="M-5 11 h20 q-1 13 -10 13 t-10 -13 z" class="fine" fill="#8c3040"/>
  }
}
