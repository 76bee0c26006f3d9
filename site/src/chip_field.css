/* The look styles these classes, as it does for a MultiSelect. */
.multi-select { gap: .4rem; padding: .6rem; min-height: 7rem; align-content: start }
.multi-select input { flex-basis: 100% }
.chip { height: auto; padding-block: .2rem; font-size: 1rem }
.chip .plain { flex: 0 1 auto; min-width: 0; text-align: start }
.unremoved .plain { text-decoration: line-through }
