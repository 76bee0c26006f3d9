.reveal { position: relative; overflow: hidden; display: flex; flex-wrap: wrap; align-items: center; justify-content: center; gap: 1rem 2.5rem; padding: clamp(1.25rem, 4vw, 2.5rem) }
.mascot { width: clamp(7rem, 18vw, 11rem); height: auto }

.verdict { flex: 0 1 36rem; display: grid; justify-items: start; gap: .6rem }
.verdict > * { margin: 0 }
.verdict h2 { font-size: clamp(1.6rem, 4vw, 2.6rem); line-height: 1.1 }
.outcome { font-size: 1.1rem }
.outcome strong { color: var(--mustard) }

/* A right guess puts up the bunting. */
.triumph { padding-top: 3.25rem }

.triumph::before {
  content: "";
  position: absolute;
  inset: 0 0 auto;
  height: 30px;
  background: repeating-linear-gradient(90deg, var(--mustard) 0 36px, #f0a3b8 0 72px, #7fd6c2 0 108px);
  mask: conic-gradient(from -28deg at 50% 100%, #000 56deg, transparent 0) 0 0 / 36px 30px;
}

@media (prefers-reduced-motion: no-preference) {
  .triumph .mascot { animation: hop .45s ease-in-out 6 alternate }
}

@keyframes hop { to { transform: translateY(-10px) rotate(-3deg) } }

@media (max-width: 40rem) {
  .verdict { justify-items: center; text-align: center }
}
