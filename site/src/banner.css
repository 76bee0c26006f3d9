.banner { display: flex; flex-wrap: wrap; align-items: center; gap: .75rem clamp(.75rem, 3vw, 2rem); padding: 1rem clamp(1rem, 3vw, 2rem) }
.mascot { width: clamp(4.5rem, 12vw, 7.5rem); height: auto }

.briefing { flex: 100 1 12rem; display: grid; justify-items: start; gap: .35rem }
.briefing > * { margin: 0 }
.briefing h2 { font-size: clamp(1.3rem, 3vw, 2rem); line-height: 1.15 }

.stakes { flex: 1 1 auto; display: grid; justify-items: center; gap: .35rem; font-size: .875rem }
.stakes ol { display: flex; align-items: center; gap: .35rem; margin: 0; padding: 0; list-style: none }
.stakes li { display: grid; place-items: center; width: 1.9rem; height: 1.9rem; margin: 0; border-radius: 50%; background: #ffffff1f }
.stakes .lost { opacity: .5; text-decoration: line-through }
.stakes .current { width: 2.6rem; height: 2.6rem; font-size: 1.2rem; font-weight: 700; color: var(--plum); background: var(--mustard) }

.absences { flex: 1 1 100%; padding-top: .6rem; border-top: 1px solid #ffffff1f }
