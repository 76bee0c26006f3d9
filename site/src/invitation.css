.code {
  padding: .6rem;
  border: 2px dashed var(--border);
  border-radius: var(--radius);
  font: 700 1.4rem ui-monospace, monospace;
  letter-spacing: .05em;
  text-align: center;
  color: var(--primary-text);
  user-select: all;
}

.invitation { display: grid; justify-items: center; gap: .75rem; padding: 2.5rem 1.5rem; text-align: center }
.invitation > * { margin: 0 }
.invitation form { width: 100%; max-width: 24rem }
.invitation button { justify-self: center }
.invitation .card { text-align: start; color: var(--foreground) }

.new-name { --gap: .25rem }
