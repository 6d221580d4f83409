.clues { display: grid; gap: 0.55rem; margin: 0; padding: 0; list-style: none }
.clues li { display: grid; margin: 0; padding-left: 0.7rem; border-left: 4px dotted var(--blue) }
.clues .known { border-left: 4px solid var(--pink); scroll-margin-bottom: 0.7rem }

/* The list can scroll, so the meeting's picture doesn't lose its heads to make room for it. */
:global(.detail):has(~ .clues) { min-height: 10rem }

small { color: inherit; font-size: 0.85rem; font-style: italic; line-height: 1.2 }
b { color: var(--overprint); font-size: 0.95rem; line-height: 1.2 }

h3 { margin: 0.3rem 0 0; color: var(--pink-text) }

.report { scroll-margin-bottom: 0.7rem }

.places { display: grid; grid-template-columns: repeat(5, 1fr); gap: 0.25rem }

.places button {
  flex-direction: column;
  gap: 0;
  min-width: 0;
  min-height: 2rem;
  padding: 0;
  border: 1.5px solid var(--blue);
  background: none;
  box-shadow: none;
  color: var(--overprint);
  font: italic 1rem / 1 var(--font-sans);
}

.places button:hover:enabled { background: var(--pink-light) }
.places button:disabled { opacity: 0.75 }
.places small { font: 0.62rem / 1 var(--font-label) }
.searched span { text-decoration: line-through 2px var(--pink-text) }

.places button.crossed-out {
  --stroke: transparent 48%, var(--pencil) 50%, transparent 52%;
  border: 1.5px dashed var(--pencil);
  background: linear-gradient(to top right, var(--stroke)), linear-gradient(to top left, var(--stroke));
  background-repeat: no-repeat;
  background-size: 100% 62%;
  color: var(--pencil);
}
