.pinned { flex: none; background: var(--paper) }
.pinned:not(:has(li, p)) { display: none }
.pinned h3 { margin: 0 0 0.2rem; color: var(--pink-text); letter-spacing: 0.02em }
.pinned ul { display: grid; gap: 2px; margin: 0; padding: 0; list-style: none }
.pinned li { display: grid; margin: 0 }

/* A clue is dashed in pencil, like a row's own button for crossing out. */
.pinned button {
  justify-content: start;
  min-height: 1.5rem;
  padding: 0 0.3rem;
  border: 1.5px dashed var(--pencil);
  border-left: 4px solid var(--pink);
  background: none;
  box-shadow: none;
  color: var(--overprint);
  font: 700 0.85rem / 1.1 var(--font-sans);
  text-align: start;
  white-space: normal;
  outline-offset: -2px;
}

.pinned button:hover { background: var(--pink-wash) }
.outcome { margin-top: 0.2rem; color: var(--pencil); font-size: 0.85rem; font-style: italic; line-height: 1.2 }

/* The rows scroll by themselves, under the clues. */
.workings { position: relative; min-height: 0; margin: 0 -0.5rem -0.7rem; padding: 0 0.5rem; overflow-y: auto }

.hint { margin-bottom: 0.3rem; font-size: 0.85rem; font-style: italic; line-height: 1.2 }

.rows { gap: 0 }

/* The list sets a lifted row's `position` itself. */
.rows :global(li) {
  display: flex;
  align-items: stretch;
  gap: 0;
  margin: 0;
  padding: 0.2rem 0 0.2rem 1.8rem;
  border: 0;
  border-top: 1px solid #1660b055;
  border-radius: 0;
  background: var(--paper);
}

.rows :global(.sortable-handle) {
  flex: none;
  align-self: stretch;
  width: 1.5rem;
  height: auto;
  min-width: 0;
  min-height: 0;
  margin: 0 0.3rem 0 -1.8rem;
  padding: 0;
  background-color: var(--yellow);
  color: var(--overprint);
}

/* A row is only ever moved by its handle, and yours have none. */
.rows :global(li):not(:has(.theirs)) :global(.sortable-handle) { display: none }

/* The buttons have fixed columns, so that a search never slides under a pointer that was crossing out. */
.entry {
  display: grid;
  flex: 1;
  grid-template-columns: minmax(0, 1fr) 2.9rem 2.9rem;
  column-gap: 0.25rem;
  min-width: 0;
  color: var(--blue-text);
  font-size: 0.82rem;
  line-height: 1.25;
}

/* A row that's scrolled to has the next one in sight, so that it doesn't look like the last. */
.entry { scroll-margin-bottom: 3rem }

.entry b { color: var(--overprint); font-size: 0.95rem }
.entry p span { white-space: nowrap }
.marks { font-style: italic }

.whose { display: inline-block; padding: 0.05rem 0.25rem; background: var(--pink-wash); font-size: 0.62rem; letter-spacing: 0.04em }
.theirs .whose { background: var(--yellow); color: var(--overprint) }

.crossed-out p,
.crossed-out b { color: var(--pencil) }

.crossed-out p:first-child { text-decoration: line-through 1px var(--pencil) }

.look { grid-area: 1 / 2 / 3; display: grid; align-items: center; color: var(--pink-text); text-align: center }
.cross { grid-area: 1 / 3 / 3 }

.look,
.entry button { font: 0.68rem / 1.1 var(--font-label) }

.entry button {
  height: 100%;
  min-width: 0;
  min-height: 0;
  padding: 0 0.15rem;
  border: 1.5px solid var(--blue);
  background: var(--pink-wash);
  box-shadow: none;
  color: var(--overprint);
  white-space: normal;
}

.entry button.cross { border: 1.5px dashed var(--pencil); background: none; color: var(--pencil) }

/* Here it's the page that scrolls, so the clues stick to the top of what shows of it. */
@media (max-width: 56rem) {
  .pinned,
  .workings { --covered: 0px }

  .pinned { position: sticky; top: var(--covered); z-index: 1; padding: 0.3rem 0; border-bottom: 1.5px dotted var(--blue) }
  .workings { margin-bottom: 0; overflow: visible }
  .workings .rows :global(*) { scroll-margin-top: calc(var(--covered) + 12rem) }
}

@media (max-width: 56rem) and (orientation: portrait) {
  .pinned,
  .workings { --covered: calc(var(--picture-cover) + var(--clock-height)) }
}
