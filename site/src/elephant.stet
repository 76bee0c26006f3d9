// The elephant in the room. It passes for a lamp until it's been named.

pub view Elephant(is_revealed: Bool = false, ...svg) {
  <svg viewBox="0 0 240 230" aria-hidden="true" ...>
    <ellipse cx="120" cy="220" rx="82" ry="8" fill="#000" opacity="0.18"/>
    <ellipse cx="120" cy="160" rx="62" ry="50" fill="#9a93b5"/>
    <path
      d="M74 170h38v42q0 8-8 8h-22q-8 0-8-8zM128 170h38v42q0 8-8 8h-22q-8 0-8-8z"
      fill="#9a93b5"
    />
    <path
      d="M79 219a4.5 5 0 0 1 9 0zM89 219a4.5 5 0 0 1 9 0zM99 219a4.5 5 0 0 1 9 0zM132 219a4.5 5 0 0 1 9 0zM142 219a4.5 5 0 0 1 9 0zM152 219a4.5 5 0 0 1 9 0z"
      fill="#fff7ea"
    />
    <Ear/>
    <g transform="translate(240 0) scale(-1 1)"><Ear/></g>
    <ellipse cx="120" cy="106" rx="50" ry="47" fill="#b9b3d1"/>
    <path d="M101 132q-12 16-5 30q3-14 14-22zM139 132q12 16 5 30q-3-14-14-22z" fill="#fff7ea"/>
    <path
      d="M120 122v44q0 20 18 20q14 0 16-14"
      fill="none"
      stroke="#b9b3d1"
      stroke-width="22"
      stroke-linecap="round"
    />
    <path
      d="M114 140h12M114 150h12M114 160h12"
      stroke="#9a93b5"
      stroke-width="2"
      stroke-linecap="round"
    />
    <circle cx="87" cy="119" r="8" fill="#f0a3b8" opacity="0.7"/>
    <circle cx="153" cy="119" r="8" fill="#f0a3b8" opacity="0.7"/>
    if is_revealed { <PartyHat/> } else { <Lampshade/> }
  </svg>
}

view Ear() {
  <path d="M84 76C56 46 12 62 16 106c3 36 36 58 66 28z" fill="#a9a2c4"/>
  <path d="M76 86C58 66 29 76 31 105c2 24 24 38 45 20z" fill="#f0a3b8"/>
}

// The eyes glance sideways from under the fringe.
view Lampshade() {
  for x in [101, 139] {
    <circle cx={x} cy="104" r="9" fill="#fff"/>
    <circle cx={x + 4} cy="105" r="4.5" fill="#2c1230"/>
  }
  <g transform="rotate(-6 120 84)">
    <path d="M62 88h116" stroke="#c9772b" stroke-width="14" stroke-dasharray="3 4.53"/>
    <path d="M92 14h56l31 70H61z" fill="#f4b83c"/>
    <path
      d="M103 14L85 84M114 14l-6 70M126 14l6 70M137 14l18 70"
      stroke="#e09f24"
      stroke-width="2"
    />
    <path d="M92 14h56M61 83h118" stroke="#c9772b" stroke-width="6" stroke-linecap="round"/>
  </g>
}

view PartyHat() {
  <path
    d="M93 105q8-11 16 0M131 105q8-11 16 0"
    fill="none"
    stroke="#2c1230"
    stroke-width="4"
    stroke-linecap="round"
  />
  <g transform="rotate(10 120 66)">
    <path d="M120 12l24 54q-24 10-48 0z" fill="#f4b83c"/>
    <path d="M112 32l20 8M104 49l37 13" stroke="#e5567a" stroke-width="5"/>
    <circle cx="120" cy="12" r="7" fill="#e5567a"/>
  </g>
}
