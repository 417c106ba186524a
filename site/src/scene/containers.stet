// The three containers. Each is drawn in two parts, so that what it holds can go between them.
import ../rules/things { Thing }
import ./blend { ramp }
import ./pose { rim_height }

// A lid swings backward. Its top flattens in the first half of that, and then its lining rises.
pub view Back(container: Thing, open: F64) {
  rise = ramp(open, 0.4, 1.0)

  if rise > 0.0 {
    <g transform="translate(0 {-rim_height(container)}) scale(1 {rise})">
      match container {
        :box => {
          <path d="M-54 -8 L-64 -66 H64 L54 -8 Z" fill="#3f8fd0"/>
          <path d="M-46 -12 L-54 -57 H54 L46 -12 Z" class="fine" fill="#86bde8"/>
          <path d="M-60 0 L-54 -10 H54 L60 0 Z" fill="#22375c"/>
        }
        :basket => {
          <ellipse cy="-42" rx="72" ry="38" fill="#d9a25a"/>
          <ellipse cy="-42" rx="58" ry="28" class="fine" fill="#6c8fa8"/>
          <ellipse cy="-42" rx="40" ry="17" fill="none" stroke="#a9c6d8" stroke-dasharray="6 7"/>
          <ellipse rx="76" ry="11" fill="#54331d"/>
        }
        else => {
          <path d="M-88 -10 L-98 -68 Q0 -100 98 -68 L88 -10 Z" fill="#4f7d52"/>
          <path d="M-78 -14 L-86 -61 Q0 -88 86 -61 L78 -14 Z" class="fine" fill="#c9607a"/>
          <path d="M-96 0 L-88 -12 H88 L96 0 Z" fill="#2c1c26"/>
        }
      }
    </g>
  }
}

pub view Front(container: Thing, open: F64) {
  match container {
    :box => <BoxBody/>
    :basket => <BasketBody/>
    else => <TrunkBody/>
  }

  height = 1.0 - ramp(open, 0.0, 0.5)

  if height > 0.0 {
    <g class="lid" transform="translate(0 {-rim_height(container)}) scale(1 {height})">
      <Lid container={container}/>
    </g>
  }
}

view Lid(container: Thing) {
  match container {
    :box => <rect x="-66" y="-14" width="132" height="22" rx="4" fill="#7cc0f0"/>
    :basket => {
      <circle cy="-27" r="8" fill="#b97a35"/>
      <path d="M-80 2 Q-70 -24 0 -24 Q70 -24 80 2 Z" fill="#e8b872"/>
      <path d="M-58 -7 Q0 -18 58 -7" fill="none" stroke="#a8692a" stroke-dasharray="9 7"/>
    }
    else => {
      <path d="M-98 2 V-10 Q-96 -36 -64 -36 H64 Q96 -36 98 -10 V2 Z" fill="#67a06a"/>
      <path d="M-66 2 V-36 H-50 V2 Z M50 2 V-36 H66 V2 Z" class="fine" fill="#8a5632"/>
      <rect x="-11" y="-12" width="22" height="28" rx="5" class="fine" fill="#f2c94c"/>
    }
  }
}

view BoxBody() {
  <rect x="-60" y="-62" width="120" height="62" rx="3" fill="#3f8fd0"/>
  <rect x="-24" y="-42" width="48" height="26" rx="3" class="fine" fill="#fff8e6"/>
  <path d="M-14 -33 h28 M-14 -25 h18" class="fine" opacity="0.5"/>
}

view BasketBody() {
  <path d="M-74 -78 Q-78 -20 -56 0 H56 Q78 -20 74 -78 Z" fill="#d9a25a"/>
  <path
    d="M-68 -60 H70 M-58 -46 H68 M-66 -32 H66 M-52 -18 H60"
    stroke="#a8692a"
    stroke-width="5"
    stroke-dasharray="12 12"
  />
  <rect x="-79" y="-83" width="158" height="12" rx="6" fill="#b97a35"/>
}

view TrunkBody() {
  <rect x="-96" y="-96" width="192" height="96" rx="5" fill="#4f7d52"/>
  <path d="M-94 -64 H94 M-94 -32 H94" class="fine" opacity="0.35"/>
  <path d="M-66 0 V-96 H-50 V0 Z M50 0 V-96 H66 V0 Z" class="fine" fill="#8a5632"/>
  <path d="M-96 -22 L-74 0 H-96 Z M96 -22 L74 0 H96 Z" class="fine" fill="#f2c94c"/>
  <rect x="-15" y="-88" width="30" height="30" rx="6" class="fine" fill="#e2a93b"/>
  <path d="M0 -74 v8" stroke-width="5"/>
}
