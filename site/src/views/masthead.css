.masthead { grid-area: masthead }

.masthead,
nav { display: flex; flex-wrap: wrap; align-items: center; gap: 0.4rem 1.25rem }

h1 {
  margin: 0 auto 0 0;
  color: var(--blue);
  font-size: clamp(1.9rem, 3.1vw, 3.2rem);
  font-style: italic;
  font-weight: 700;
  line-height: 1.1;
  text-shadow: 0.09em 0.07em 0 var(--pink-light);
  transition: text-shadow 2s, color 2s;
}

h1.in-register { color: var(--overprint); text-shadow: 0.02em 0.015em 0 var(--pink) }

.damage { width: 100%; padding-left: 0.7rem; border-left: 4px solid var(--pink); color: var(--overprint) }

form,
label { display: flex; flex-direction: row; align-items: center; gap: 0.5rem; margin: 0; color: inherit }

input {
  width: 3.4rem;
  min-height: 1.8rem;
  padding: 0;
  border: 1.5px solid var(--blue);
  background: none;
  color: var(--pink-text);
  font: 700 1rem var(--font-sans);
  text-align: center;
}

@media (max-width: 90rem) {
  nav { column-gap: 0.8rem }
  .label,
  .quiet { letter-spacing: 0.02em }
}

@media (max-width: 44rem) {
  h1 { width: 100% }
}
