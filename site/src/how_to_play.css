.steps {
  display: grid;
  grid-template-columns: repeat(auto-fit, minmax(14rem, 1fr));
  gap: 1.5rem;
  margin-block: 2rem 1rem;
  padding: 0;
  list-style: none;
  counter-reset: step;
}

.steps li { display: grid; grid-template-columns: auto 1fr; gap: .25rem .75rem; align-content: start; margin: 0 }
.steps h3 { align-self: center; font-size: 1.2rem }
.steps p { grid-column: 2 }

.steps li::before {
  counter-increment: step;
  content: counter(step);
  display: grid;
  place-items: center;
  width: 2rem;
  height: 2rem;
  border-radius: 50%;
  font-weight: 700;
  color: var(--plum);
  background: var(--mustard);
}

.stats { grid-template-columns: repeat(auto-fit, minmax(7.5rem, 1fr)) }
