.standings li { align-items: center }
.replay { display: grid; grid-template-columns: repeat(auto-fill, minmax(min(26rem, 100%), 1fr)); gap: 1rem }

/* Half of a phone's width would break an ordinary name in two. */
@media (max-width: 40rem) {
  .quickest { grid-column: 1 / -1 }
}
