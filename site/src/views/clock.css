.clock {
  display: flex;
  align-items: center;
  justify-content: space-between;
  height: var(--clock-height);
  border-bottom: 1.5px dotted var(--blue);
  background: var(--paper);
  font-style: italic;
  line-height: 1;
}

time { color: var(--overprint); font-weight: 700 }
.late time { color: var(--pink-text) }

@media (max-width: 56rem) and (orientation: portrait) {
  .clock { position: sticky; top: var(--picture-cover); z-index: 2 }
}
