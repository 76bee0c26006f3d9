.candidates { display: grid; gap: .3rem; padding: 0; list-style: none }
.candidates li { display: flex; align-items: center; gap: .25rem; margin: 0 }

.candidate {
  flex: 1;
  min-width: 0;
  padding: .35rem .75rem;
  border: 1px solid transparent;
  border-radius: var(--radius);
  text-align: start;
  white-space: normal;
  overflow-wrap: anywhere;
  background: var(--muted);
}

button.candidate { border-color: var(--border); background: var(--card) }
button.candidate:hover { border-color: var(--primary) }
button.candidate[aria-pressed=true] { border-color: var(--primary); color: var(--primary-foreground); background: var(--primary) }
.ruled-out button.candidate { border-color: transparent; color: var(--muted-foreground); text-decoration: line-through }

.decision { display: flex; flex-wrap: wrap; gap: .5rem }
.decision button { flex: 1 1 auto; justify-content: center }
