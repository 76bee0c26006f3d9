.greeting { display: flex; align-items: center; justify-content: space-between; gap: 1rem; padding: 1rem clamp(1rem, 4vw, 2.5rem) }
.greeting p { color: inherit; opacity: .85 }
.mascot { flex: none; width: clamp(5rem, 14vw, 8rem); height: auto }

.parties { display: grid; grid-template-columns: repeat(auto-fill, minmax(16rem, 1fr)); gap: 1rem; margin-bottom: 2rem; padding: 0; list-style: none }
.parties li { margin: 0 }
.parties a { display: grid; gap: .25rem; height: 100%; color: inherit; text-decoration: none }
.parties a:hover { border-color: var(--primary) }
.parties h3 { font-size: 1.2rem }

.columns { align-items: start }
