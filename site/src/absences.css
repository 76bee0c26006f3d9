.go-on { --gap: .5rem }

/* A name may be one long word. */
.go-on button { max-width: 100%; height: auto; padding-block: .35rem; text-align: start; white-space: normal; overflow-wrap: anywhere }

.absence { margin: 0 }
