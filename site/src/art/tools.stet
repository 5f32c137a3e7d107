// Drawings of the kitchen's equipment. Each is centered on the origin, and fits in 120 units.
import ../rules/things { Tool }

pub view ToolArt(tool: Tool) {
  match tool {
    :oak_board => <Board color="#e3b273"/>
    :green_board => <Board color="#7fbf8e"/>
    :knife => {
      <path fill="#f1f5f7" d="M7 14v-70c-16 14-20 42-19 70z"/>
      <path stroke="#b9c7cf" d="M1-42c-7 14-8 34-8 51"/>
      <g transform="translate(1 0)"><Handle color="#3d4650"/></g>
    }
    :cleaver => {
      <path fill="#dde5e9" d="M17 14v-66h-33q-6 33 0 66z"/>
      <path stroke="#fff" stroke-width="3" d="M-11-46q-4 27 0 54"/>
      <circle cx="8" cy="-42" r="3"/>
      <g transform="translate(11 0)"><Handle color="#c4452f"/></g>
    }
    :spoon => {
      <path fill="#e0a55e" d="M0-56c23 0 24 36 5 45l2 60c0 10-14 10-14 0l2-60c-19-9-18-45 5-45z"/>
      <ellipse fill="#c48540" stroke="none" cy="-35" rx="11" ry="15"/>
      <circle cy="47" r="1.5"/>
    }
    :iron_pan => <Pan rim="#59626c" inside="#3a4149"/>
    :copper_pan => <Pan rim="#e0894f" inside="#b3602f"/>
  }
}

view Board(color: Literal) {
  <rect fill={color} x="-48" y="-54" width="96" height="108" rx="13"/>
  <path opacity=".14" d="M-34-30v50M-20 10v34M-4-26v22M20-22v64M35-34v30M35 14v20"/>
  <rect fill="#0003" x="-14" y="-47" width="28" height="8" rx="4"/>
}

view Handle(color: Literal) {
  <rect fill={color} x="-7" y="14" width="13" height="42" rx="5"/>
  <path stroke="#fff" stroke-width="3" d="M-.5 25v.1M-.5 44v.1"/>
}

view Pan(rim: Literal, inside: Literal) {
  <rect fill="#3d4650" x="-7" y="40" width="14" height="36" rx="6" transform="rotate(-45)"/>
  <circle fill={rim} r="46"/>
  <circle fill={inside} r="38"/>
}

pub view Burner(is_lit: Bool) {
  <circle fill="#59626c" r="15"/>
  <circle stroke-width="4" r="36"/>
  <path stroke-width="6" d="M-55 0h30M25 0h30M0-55v30M0 25v30"/>
  if is_lit {
    <circle class="flame" stroke="#ff8f2e" stroke-width="10" stroke-dasharray="1 12" r="49.6"/>
  }
}

// A used tool looks the same whatever it has touched.
pub view Smears() {
  <path stroke="#6b4a2b" stroke-width="4" opacity=".4" d="M-2-31l4-3M-4-24h.1M2-23l-2 5"/>
}

pub view PlateArt() {
  <circle fill="#fffdf8" r="56"/>
  <circle stroke="#3f7fa6" r="50"/>
  <circle fill="#f3efe4" stroke="none" r="40"/>
}

pub view BinArt() {
  <path fill="#9fb0b6" d="M-21-16l4 44h34l4-44z"/>
  <path opacity=".5" d="M-9-6l1 26M0-6v26M9-6l-1 26"/>
  <path d="M-7-23v-6h14v6"/>
  <rect fill="#c5d1d5" x="-25" y="-23" width="50" height="8" rx="4"/>
}

pub view SinkArt() {
  <rect fill="#eef3f4" x="-58" y="-54" width="116" height="108" rx="14"/>
  <rect fill="#8fd0e0" x="-50" y="-38" width="100" height="85" rx="12"/>
  <path stroke="#d6f3f9" d="M-36 30q6-6 12 0t12 0M12-10q6-6 12 0t12 0"/>
  <circle fill="#e8543f" cx="-22" cy="-46" r="4"/>
  <circle fill="#3f7fa6" cx="22" cy="-46" r="4"/>
  <rect fill="#c5d1d5" x="-6" y="-57" width="12" height="34" rx="6"/>
}

pub view Suds() {
  <g class="suds" fill="#fffd" stroke="#5aa9bd" stroke-width="1.2">
    for i in 0..7 {
      <circle cx={i * 13 - 39} cy={34 - i % 3 * 6} r={6 + i * 2 % 5}/>
    }
  </g>
}
