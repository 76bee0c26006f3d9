.reveal { position: relative; overflow: hidden; display: flex; flex-wrap: wrap; align-items: center; justify-content: center; gap: 1rem 2.5rem; padding: clamp(1.25rem, 4vw, 2.5rem) }
.mascot { position: relative; width: clamp(7rem, 18vw, 11rem); height: auto }

.verdict { position: relative; flex: 0 1 36rem; display: grid; justify-items: start; gap: .6rem }
.verdict > * { margin: 0 }
.verdict h2 { font-size: clamp(1.6rem, 4vw, 2.6rem); line-height: 1.1 }
.outcome { font-size: 1.1rem }
.outcome strong { color: var(--mustard) }

/* Confetti, which thins out behind the words. */
.triumph::before {
  content: "";
  position: absolute;
  inset: 0;
  background:
    radial-gradient(circle, var(--mustard) 4px, transparent 5px) 11px 17px / 97px 83px,
    radial-gradient(circle, #f0a3b8 3px, transparent 4px) 43px 51px / 71px 109px,
    radial-gradient(circle, #7fd6c2 3px, transparent 4px) 67px 5px / 127px 67px;
  mask-image: linear-gradient(#000, transparent 28%, transparent 85%, #000);
}

@media (prefers-reduced-motion: no-preference) {
  .triumph .mascot { animation: hop .45s ease-in-out 6 alternate }
}

@keyframes hop { to { transform: translateY(-10px) rotate(-3deg) } }

@media (max-width: 40rem) {
  .verdict { justify-items: center; text-align: center }
}
