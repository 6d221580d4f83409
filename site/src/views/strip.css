.strip {
  --rows: 1.3rem 3.1rem 2.2rem;
  grid-area: strip;
  display: grid;
  grid-template-columns: 9.5rem minmax(0, 1fr);
  padding-top: 0.4rem;
  border-top: 2px solid var(--blue);
}

.totals,
.track { display: grid; grid-template: var(--rows) / minmax(0, 1fr); row-gap: 0.25rem }

.totals p { display: grid; align-content: center; font-size: 0.9rem; line-height: 1.1 }
.totals .yours { grid-row: 2; color: var(--pink-text) }
.totals .theirs { grid-row: 3; color: var(--yellow-text) }

.track { position: relative; container-type: inline-size }
.track > * { --minute: calc(100cqw / var(--minutes)) }

.ruler { display: flex; border-bottom: 1.5px solid var(--blue) }

.tick {
  flex: none;
  width: var(--minute);
  background: linear-gradient(var(--blue) 0 0) left bottom / 1.5px 5px no-repeat;
  letter-spacing: 0.03em;
}

.asleep { position: relative; flex: 1; padding-left: 0.5rem }

/* The hours of sleep are hatched, behind both lanes. */
.asleep::before {
  content: "";
  position: absolute;
  inset: 0 0 -5.9rem -1px;
  z-index: 1;
  border-left: 3px solid var(--overprint);
  background: repeating-linear-gradient(125deg, #1660b02b 0 1.5px, transparent 1.5px 7px);
  pointer-events: none;
}

.lane,
.lane :global(ul) { display: flex; flex-wrap: nowrap; gap: 0; margin: 0; padding: 0; list-style: none }

.lane :global(ul) { flex: none; min-width: 0; min-height: 0 }

/* The list sets a lifted block's `position` itself. */
.lane :global(li):not(:popover-open) { position: relative }

.lane :global(li) {
  display: flex;
  align-items: stretch;
  gap: 0;
  margin: 0;
  padding: 0;
  border: 0;
  background: none;
}

.lane.theirs { background: linear-gradient(90deg, var(--yellow) 50%, transparent 0) center / 12px 2px repeat-x }

.block {
  display: grid;
  place-content: center;
  gap: 0;
  width: calc(var(--minute) * var(--length) - 2px);
  height: 100%;
  min-width: 0;
  min-height: 0;
  margin-right: 2px;
  padding: 0;
  border: 1.5px solid var(--blue);
  color: var(--overprint);
  font: 0.68rem / 1.15 var(--font-label);
  text-align: center;
  white-space: nowrap;
  outline-offset: -3px;
  transition: box-shadow 0.8s;
}

.block small { color: inherit; font-size: 0.6rem }
.block.is-unexplained { border-style: dashed; color: var(--blue-text) }
.block:disabled { opacity: 0.6 }
.block.is-disowned { background: var(--yellow) }
.story .block { background: var(--pink-wash); box-shadow: inset 8px -12px 0 var(--paper) }
.story .block.is-in_register { background: var(--pink-light); box-shadow: none }

/* A retraced step's number hangs from its block's lower edge, since a minute has no room to spare. */
.block:has(.step) { border-color: var(--overprint); box-shadow: inset 0 -3px 0 var(--overprint) }

.step {
  position: absolute;
  top: calc(100% - 3px);
  left: 0;
  min-width: min(1.2rem, var(--minute) - 2px);
  background: var(--overprint);
  color: white;
  font: 700 0.7rem / 1.1 var(--font-label);
}

/* The handle lies along the top of its block, so that it takes up no minutes. */
.story .block { padding-top: 0.8rem }

.story :global(.sortable-handle) {
  position: absolute;
  inset: 0 2px auto 0;
  width: auto;
  height: 1rem;
  min-width: 0;
  min-height: 0;
  margin: 0;
  padding: 0;
  color: var(--overprint);
}

/* Where a minute is too narrow for a word, the words stand on end, like the spines of books. */
@container (max-width: 64rem) {
  .block small { display: none }
  .block.brief b { writing-mode: vertical-rl; font-size: 0.6rem; line-height: 1 }
}

@container (max-width: 44rem) {
  .block,
  .block.brief b { font-size: 0.55rem; border-width: 1px }
  .block b { writing-mode: vertical-rl; line-height: 1 }
  .tick:nth-child(n + 2):nth-child(-n + 5) time { display: none }
}

@media (max-width: 56rem) {
  .strip { display: block }
  .totals { display: flex; gap: 2rem; margin-bottom: 0.5rem }
}
