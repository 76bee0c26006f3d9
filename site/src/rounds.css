.starters { display: grid; grid-template-columns: repeat(auto-fit, minmax(min(15rem, 100%), 1fr)); gap: .75rem }

/* Each starter is a speech bubble. */
.starter {
  display: flex;
  align-items: center;
  justify-content: space-between;
  gap: .75rem;
  width: 100%;
  min-height: 4.5rem;
  padding: .75rem 1.1rem;
  border: 2px solid transparent;
  border-radius: 1.25rem 1.25rem 1.25rem .25rem;
  font: 1.15rem/1.25 var(--font-heading);
  text-align: start;
  white-space: normal;
  overflow-wrap: anywhere;
  background: var(--muted);
}

button.starter { border-color: var(--border); background: var(--card) }
button.starter:hover { border-color: var(--primary) }
button.starter[aria-pressed=true] { border-color: var(--primary); color: var(--primary-foreground); background: var(--primary) }

.tallies { --gap: .6rem }
.tallies h3 { font-family: var(--font-sans) }
.tallies ul { display: grid; gap: .4rem; padding: 0; list-style: none }

.tallies li {
  position: relative;
  isolation: isolate;
  overflow: hidden;
  display: flex;
  align-items: center;
  gap: .5rem;
  min-height: 2.9rem;
  margin: 0;
  padding: .4rem .8rem;
  border: 2px solid transparent;
  border-radius: var(--radius);
  background: var(--muted) padding-box;
}

.bar { position: absolute; inset: 0 auto 0 0; z-index: -1; background: color-mix(in srgb, var(--primary-text) 22%, transparent) }
.tallies li > div { flex: 1 }
.mine { margin: 0; font-size: .8rem; font-weight: 700; color: var(--primary-text) }
.words { margin: 0; font: 1.1rem/1.2 var(--font-heading) }
.owner { width: fit-content; margin: .2rem 0 0; font-size: .8rem; line-height: 1.3; color: var(--muted-foreground) }
.of-elephant { padding: .15rem .5rem; border-radius: .5rem; font-weight: 700; color: var(--primary-foreground); background: var(--primary) }
.votes { min-width: 3.2rem; font-size: .875rem; text-align: end; white-space: nowrap; color: var(--muted-foreground) }

.tallies .neglected { border-color: var(--mustard); background: var(--highlight) }
.neglected .bar { background: color-mix(in srgb, var(--mustard) 35%, transparent) }
.neglected .words { font-weight: 700 }
.neglected .votes { color: var(--highlight-ink) }
.avoided { color: var(--plum); background: var(--mustard) }

@media (prefers-reduced-motion: no-preference) {
  .bar { transform-origin: left; animation: grow .6s ease-out }
}

@keyframes grow { from { transform: scaleX(0) } }

@media (max-width: 40rem) {
  .starter { min-height: 3.4rem }
}
