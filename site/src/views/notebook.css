.notebook {
  grid-area: panel;
  display: grid;
  grid-template-rows: auto auto minmax(0, 1fr);
  min-height: 0;
}

.notebook :global([role="tablist"]) {
  gap: 0;
  border-bottom: 2px solid var(--blue);
  box-shadow: none;
}

.notebook :global([role="tab"]) {
  flex: 1;
  justify-content: center;
  min-height: 2rem;
  margin: 0;
  padding: 0 0.2rem;
  border: 0;
  box-shadow: none;
  color: var(--blue-text);
  font: var(--label);
  letter-spacing: 0.02em;
  text-transform: uppercase;
}

.notebook :global([role="tab"][aria-selected="true"]) {
  background: var(--blue);
  color: var(--paper);
}

/* The padding leaves room for focus rings and offset inks, which scrolling would clip. */
.leaf {
  position: relative;
  display: flex;
  flex-direction: column;
  gap: 0.6rem;
  margin: 0 -0.5rem;
  padding: 0.7rem 0.5rem;
  overflow-y: auto;
  scroll-padding-block: 0.3rem;
  line-height: 1.33;
}

@media (max-width: 56rem) {
  .notebook { display: block }
  .leaf { overflow: visible }
  .notebook :global([role="tab"]) { min-height: 2.5rem }
}
