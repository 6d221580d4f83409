@import "stet/look";
@import "./inks.css";

@palette { color: #1660b0; gray: warm }

:root {
  --paper: #f7f1e3;
  --blue: #1660b0;
  --pink: #ff48b0;
  --yellow: #ffb511;
  /* The inks are too bright for small print, so words get darker mixes of them. */
  --blue-text: #124a8c;
  --pink-text: #bd0f6e;
  --yellow-text: #835400;
  --overprint: #1b1a6b;
  --pink-wash: #fbcbd9;
  --yellow-wash: #fbe0a0;

  --font-sans: "Iowan Old Style", "Palatino Linotype", Palatino, Georgia, "Liberation Serif", serif;
  --font-heading: var(--font-sans);
  --font-label: "Gill Sans", "Gill Sans MT", "Helvetica Neue", Arial, "Liberation Sans", sans-serif;
  --font-size: 17px;
  --radius: 2px;
}

html,
body {
  background: var(--paper);
  color: var(--blue-text);
}

.sheet {
  display: grid;
  grid-template:
    "masthead panel" auto
    "picture panel" minmax(0, 1fr)
    "strip strip" auto / minmax(0, 1fr) clamp(20rem, 27vw, 27rem);
  gap: 0.5rem 1.75rem;
  max-width: 120rem;
  height: 100dvh;
  min-height: 38rem;
  margin: 0 auto;
  padding: 1rem 1.5rem;
  background: var(--paper);
  color: var(--blue-text);
}

.masthead { grid-area: masthead }

h1 {
  color: var(--blue);
  font-size: clamp(1.75rem, 3.2vw, 3rem);
  font-style: italic;
  font-weight: 700;
  line-height: 1.1;
  text-shadow: 0.09em 0.07em 0 color-mix(in srgb, var(--pink) 75%, transparent);
}
