ul { padding: 0; list-style: none }
li { margin: 0 }

.players { display: flex; flex-wrap: wrap; gap: .5rem }
.players li { display: flex; align-items: center; gap: .5rem; padding: .25rem .9rem .25rem .25rem; border-radius: 2rem; background: var(--muted) }

.needs { display: flex; flex-wrap: wrap; gap: .25rem 1.5rem }
.needs li { display: flex; align-items: center; gap: .4rem; color: var(--muted-foreground) }
.needs .met { color: var(--success) }

form { max-width: 28rem; margin-top: 0 }
form button { align-self: end }
