// The inspector, from the shoulders up, with a swab at the ready.

pub view Portrait(is_cross: Bool = false) {
  <svg class="art" viewBox="-60 -62 120 122" aria-hidden="true">
    <path fill="#c9c4cf" d="M-29-24c-8 18-8 34-3 44h64c5-10 5-26-3-44z"/>
    <path fill="#fff" d="M-46 60c0-26 16-34 46-36 30 2 46 10 46 36z"/>
    <path fill="#c23b26" d="M-12 26l12 26 12-26z"/>
    <path d="M-14 26l-9 14 18 20M14 26l9 14-18 20"/>
    <path fill="#d99a6c" d="M-24-26v26c0 38 48 38 48 0v-26z"/>
    <path fill="#fff" d="M-26-31l4-25q22 8 44 0l4 25z"/>
    <path fill="#2b2321" d="M-25-38h50l1 7h-52z"/>
    <path fill="#fff" d="M-42-27q42-11 84 0-42 9-84 0z"/>
    <g fill="#e9f8fc"><circle cx="-11" cy="-4" r="9"/><circle cx="11" cy="-4" r="9"/></g>
    <path stroke-width="5" d="M-13-3h.1M9-3h.1"/>
    <path d="M-2-5h4M1 3l3 6h-5"/>
    if is_cross {
      <path stroke-width="3" d="M-20-18l15 6M20-18l-15 6M-7 19q7-7 14 0"/>
    } else {
      <path d="M-19-6h16M3-6h16M5-17q7-4 14 0M-7 17l14-1"/>
    }
    <g transform="translate(44 28) rotate(12)">
      <rect fill="#8fd0e0" x="-2" y="-30" width="4" height="50"/>
      <ellipse fill={if is_cross { "#ff5fa8" } else { "#fff" }} cy="-34" rx="5" ry="9"/>
      <rect fill="#d99a6c" x="-8" y="4" width="16" height="16" rx="7"/>
    </g>
  </svg>
}
