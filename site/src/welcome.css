.welcome { min-height: 100dvh; align-content: center }

.hero {
  display: grid;
  grid-template-columns: repeat(auto-fit, minmax(min(18rem, 100%), 1fr));
  align-items: center;
  gap: 1.5rem 3rem;
  padding: clamp(1rem, 4vw, 3rem);
}

.pitch { display: grid; justify-items: center; gap: .75rem; text-align: center }
.pitch > * { margin: 0 }
.pitch h1 { font-size: clamp(1.7rem, 4vw, 2.6rem); line-height: 1.1 }
.pitch p { max-width: 26rem; font-size: 1.1rem; opacity: .85 }
.mascot { width: clamp(7rem, 20vw, 15rem); height: auto }
