// Drawings of the apprentice.
import ./tools { Smears }

const skin: Literal = "#f3c39b"
const apron: Literal = "#1f5fa8"

// An open hand and its cuff, centered on the origin.
pub view HandArt() {
  <path
    fill={skin}
    d="M-12 26c-5-4-7-10-7-16v-28c0-6 8-6 8 0v-11c0-6 8-6 8 0v-5c0-6 8-6 8 0v5c0-6 8-6 8 0v31l6-8c4-5 10 0 7 5-4 9-7 21-15 27z"
  />
  <path d="M-11-18v14M-3-29v23M5-29v23"/>
  <rect fill={apron} x="-15" y="26" width="29" height="11" rx="3"/>
}

// This fits in 120 units, as a tool does.
pub view HandsArt() {
  <g transform="translate(-29 0) rotate(-10) scale(1.15)"><HandArt/></g>
  <g transform="translate(29 0) rotate(10) scale(-1.15 1.15)"><HandArt/></g>
}

// From the shoulders up, with a hand at the ready. He fits in 120 units too.
pub view ApprenticeArt(is_used: Bool) {
  <path fill="#fff" d="M-46 58c0-24 16-32 46-34 30 2 46 10 46 34z"/>
  <path fill={apron} d="M-23 58l3-32 6-1 1 17h26l1-17 6 1 3 32z"/>
  <g fill={skin}><circle cx="-25" cy="-2" r="6"/><circle cx="25" cy="-2" r="6"/></g>
  <path fill={skin} d="M-24-26v26c0 38 48 38 48 0v-26z"/>
  <path fill="#c8642c" d="M-26-30l-1 20 10-11 5 4 7-6 7 5 8-6 7 3 10 11-1-20z"/>
  <path fill="#fff" d="M-28-26l1-19q24-20 51-8l5 21z"/>
  <path stroke={apron} stroke-width="3" d="M-24-33l48-6"/>
  <g fill="#fff"><circle cx="-10" cy="-5" r="6"/><circle cx="10" cy="-5" r="6"/></g>
  <path stroke-width="5" d="M-13-5h.1M7-5h.1"/>
  <path d="M0 1l-3 6h4"/>
  <path stroke="#c8642c" d="M-17 6h.1M-13 8h.1M13 7h.1M17 5h.1"/>
  <path fill="#fff" d="M-9 14l19-2q-7 15-19 2z"/>
  <g transform="translate(44 30) rotate(12) scale(-.7 .7)">
    <HandArt/>
    if is_used { <g transform="translate(0 42) scale(1.3)"><Smears/></g> }
  </g>
}
