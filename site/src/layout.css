.brand { font-family: var(--font-heading); font-size: 1.05rem; white-space: nowrap }
header .row { --gap: .25rem; flex-wrap: nowrap }
header a { text-decoration: none }
