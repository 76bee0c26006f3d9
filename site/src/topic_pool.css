.pool :global(.multi-select) { gap: .4rem; padding: .6rem; min-height: 7rem; align-content: start }
.pool :global(.multi-select input) { flex-basis: 100% }
.pool :global(.chip) { height: auto; padding-block: .2rem; font-size: 1rem }
.topic { white-space: normal; overflow-wrap: anywhere }
