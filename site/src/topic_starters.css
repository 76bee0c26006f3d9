ul { margin: 0; padding: 0; list-style: none }
li { display: grid; grid-template-columns: minmax(0, 1fr); gap: .5rem; margin: 0; border-top: 1px solid var(--border) }
li > :global(:last-child:not(button)) { margin-bottom: .75rem }
li :global(.multi-select) { min-height: 0 }

.opener { display: flex; align-items: center; gap: .5rem; width: 100%; min-height: 2.75rem; padding-block: .4rem; text-align: start }
.subject { flex: 1; min-width: 0 }
.count { flex: none }
.subject, .own-starter { margin: 0; white-space: normal; overflow-wrap: anywhere }
.unremoved { text-decoration: line-through }
