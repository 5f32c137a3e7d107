// Drawings of the apprentice.

const skin: Literal = "#f3c39b"
const apron: Literal = "#1f5fa8"

// An open hand and its cuff, centered on the origin.
view HandArt() {
  <path
    fill={skin}
    d="M-12 26c-5-4-7-10-7-16v-28c0-6 8-6 8 0v-11c0-6 8-6 8 0v-5c0-6 8-6 8 0v5c0-6 8-6 8 0v31l6-8c4-5 10 0 7 5-4 9-7 21-15 27z"
  />
  <path d="M-11-18v14M-3-29v23M5-29v23"/>
  <rect fill={apron} x="-15" y="26" width="29" height="11" rx="3"/>
}

// This fits in 120 units, as a tool does.
pub view HandsArt() {
  <g transform="translate(-29 0) rotate(-10) scale(1.15)"><HandArt/></g>
  <g transform="translate(29 0) rotate(10) scale(-1.15 1.15)"><HandArt/></g>
}
