.clues { display: grid; gap: 0.55rem; margin: 0; padding: 0; list-style: none }
.clues li { display: grid; margin: 0; padding-left: 0.7rem; border-left: 4px dotted var(--blue) }
.clues .known { border-left: 4px solid var(--pink) }

small { color: inherit; font-size: 0.85rem; font-style: italic; line-height: 1.2 }
b { color: var(--overprint); font-size: 0.95rem; line-height: 1.2 }
