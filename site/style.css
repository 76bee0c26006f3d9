@import "stet/look";

/* Plum wallpaper and a mustard lampshade. The build works out the other colors from the plum. */
@palette { color: #7b2d6e; gray: warm }

:root {
  --radius: 12px;
  --font-size: 16px;
  --spacing: 4.5px;
  --font-heading: "Iowan Old Style", "Palatino Linotype", Palatino, Georgia, "Liberation Serif", serif;
  --plum: #4a1a45;
  --cream: #fff7ea;
  --mustard: #f4b83c;
  --highlight: light-dark(#fff0c7, #453512);
  --highlight-ink: light-dark(#6b4700, #ffd680);
}

body { background: light-dark(#fcf8f3, #181416) }
h1 { font-size: 2rem }
h2 { font-size: 1.4rem }
h1, h2, h3 { font-family: var(--font-heading) }

/* A name or a topic may be one long word. */
h1, h2, h3, p, li, dd, td.wrap, .field-error { overflow-wrap: anywhere }

form.card { max-width: none }
.flow > section { border-top: 1px solid var(--border) }

/* A panel that's the same in light and dark, for the moments that matter. */
.wallpaper {
  color: var(--cream);
  border-radius: calc(var(--radius) * 1.5);
  background:
    repeating-linear-gradient(90deg, transparent 0 28px, #ffffff0a 28px 56px),
    var(--plum);
}

.eyebrow { font-size: .75rem; font-weight: 700; letter-spacing: .09em; text-transform: uppercase }
.wallpaper :is(.eyebrow, a) { color: var(--mustard) }

button.cheerful { border-color: transparent; font-weight: 700; color: var(--plum); background: var(--mustard) }
button.cheerful:hover { background: #ffca5c }

.signed-out { visibility: hidden }
.sign-in { width: 100%; max-width: 24rem; margin-inline: auto; color: var(--foreground) }
.sign-in button { width: 100%; justify-content: center }
.sign-in-again { width: 26rem; border: 0; background: none; box-shadow: none }
.sign-in-again[open] { display: grid; gap: 1rem }
.sign-in-again > .row { order: -1 }
.sign-in-again::backdrop { background: var(--background) }
