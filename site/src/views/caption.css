.caption {
  grid-area: caption;
  display: flex;
  align-items: center;
  justify-content: space-between;
  gap: 0.5rem 1.25rem;
  min-height: 3rem;
  outline: none;
}

p { color: var(--pink-text); font-size: clamp(1.05rem, 1.5vw, 1.3rem); font-style: italic; line-height: 1.15 }
small { display: block; color: var(--yellow-text); font-size: 0.95rem; line-height: 1.25 }

.press { align-self: center }

@media (max-width: 36rem) {
  /* There's room for four lines, so that a new caption doesn't shift the choices below it. */
  .caption { min-height: 4.9rem }
  .press { max-width: 8.5rem; padding: 0.2rem 0.5rem; white-space: normal }
}
