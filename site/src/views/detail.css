/* In a short window the picture gives way, so that the choices stay in sight. */
.detail { flex: 0 1 14.5rem; min-height: 6rem; border: 2px solid var(--blue) }
svg { position: absolute; width: 100%; height: 100% }

@media (max-width: 56rem) {
  .detail { flex: none; height: 48vw; max-height: 16rem }
}
