.vignette { flex: 0 1 11rem; min-height: 6rem }
.vignette :global(svg) { position: absolute; width: 100%; height: 100% }

h2 { font-size: 1.9rem }

.reckoning { color: var(--pink-text); font-style: italic }

footer { display: flex; flex-wrap: wrap; align-items: center; justify-content: space-between; gap: 0.6rem }
footer .label { letter-spacing: 0.04em }
