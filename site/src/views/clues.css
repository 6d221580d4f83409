.clues { display: grid; gap: 0.55rem; margin: 0; padding: 0; list-style: none }
.clues li { display: grid; margin: 0; padding-left: 0.7rem; border-left: 4px dotted var(--blue) }
.clues .known { border-left: 4px solid var(--pink); scroll-margin-bottom: 0.7rem }

/* The list can scroll, so the meeting's picture doesn't lose its heads to make room for it. */
:global(.detail):has(~ .clues) { min-height: 10rem }

small { color: inherit; font-size: 0.85rem; font-style: italic; line-height: 1.2 }
b { color: var(--overprint); font-size: 0.95rem; line-height: 1.2 }

h3 { margin: 0.3rem 0 0; color: var(--pink-text) }

.places { display: grid; grid-template-columns: repeat(5, 1fr); gap: 0.25rem }

.places button {
  min-width: 0;
  min-height: 1.8rem;
  padding: 0;
  border: 1.5px solid var(--blue);
  background: none;
  box-shadow: none;
  color: var(--overprint);
  font: italic 1rem var(--font-sans);
}

.places button:hover:enabled { background: var(--pink-light) }
.places button:disabled { text-decoration: line-through 2px var(--pink-text) }
