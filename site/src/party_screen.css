/* The game should start high on a phone's screen. */
main { padding-top: 1.25rem }
main > header { margin-bottom: 0 }
main > :global([role=tablist]) { margin-top: .25rem }
main > :global([role=tabpanel]) { margin-top: 1rem; padding-top: 0 }
h1 { scroll-margin-top: 6rem }
