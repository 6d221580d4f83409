@import "stet/look";
@import "./inks.css";

@palette { color: #1660b0; gray: warm }

:root {
  --paper: #f7f1e3;
  --blue: #1660b0;
  --pink: #ff48b0;
  --yellow: #ffb511;
  /* The inks are too bright for small print, so words get darker mixes of them. */
  --blue-text: #124a8c;
  --pink-text: #bd0f6e;
  --yellow-text: #835400;
  --overprint: #1b1a6b;
  --pencil: #4f4c55;
  --pink-light: #ff8fca;
  --pink-wash: #fbcbd9;
  --yellow-wash: #fbe0a0;

  --font-sans: "Iowan Old Style", "Palatino Linotype", Palatino, Georgia, "Liberation Serif", serif;
  --font-heading: var(--font-sans);
  --font-label: "Gill Sans", "Gill Sans MT", "Helvetica Neue", Arial, "Liberation Sans", sans-serif;
  --label: 700 0.72rem / 1.3 var(--font-label);
  --font-size: 1.0625rem;
  --radius: 2px;
  --clock-height: 1.6rem;
  /* On an upright phone or tablet the picture sticks to the top of the window, and covers this much
     of it. The picture is 62vw high there, and picture.css lets the top 10vw scroll away. */
  --picture-cover: 52vw;
}

/* On a large screen, the words grow with the picture. */
html { font-size: clamp(100%, min(1.05vw, 1.9vh), 150%) }

html,
body {
  background: var(--paper);
  color: var(--blue-text);
}

.sheet {
  display: grid;
  grid-template:
    "masthead panel" auto
    "picture panel" minmax(0, 1fr)
    "caption panel" auto
    "strip strip" auto / minmax(0, 1fr) clamp(20rem, 27vw, 27rem);
  gap: 0.5rem 1.75rem;
  max-width: 120rem;
  height: 100dvh;
  min-height: 38rem;
  margin: 0 auto;
  padding: 1rem 1.5rem;
  background: var(--paper);
  color: var(--blue-text);
}

h2,
p { margin: 0 }

h2 { color: var(--blue-text); font-size: 1.5rem; font-style: italic; font-weight: 700; line-height: 1.12 }

.label,
.press,
.quiet,
summary {
  font: var(--label);
  letter-spacing: 0.1em;
  text-transform: uppercase;
}

/* The button for whatever comes next. Its pink slides into register under the pointer. */
.press {
  flex: none;
  align-self: start;
  min-height: 2.2rem;
  padding: 0 0.9rem;
  border: 2px solid var(--blue);
  background: var(--pink-light);
  box-shadow: 4px 3px 0 var(--pink-light), inset 3px 2px 0 var(--paper);
  color: var(--overprint);
  transition: box-shadow 0.25s;
}

.press:hover { box-shadow: 0 0 0 var(--pink-light), inset 0 0 0 var(--paper) }

.quiet {
  min-height: 1.6rem;
  padding: 0;
  border: 0;
  background: none;
  box-shadow: none;
  color: var(--blue-text);
  text-decoration: underline 2px var(--pink);
  text-underline-offset: 0.35em;
}

.quiet:hover:enabled { color: var(--pink-text) }

.price { color: var(--pink-text); font-size: 0.9rem; font-style: italic; line-height: 1.2 }

dialog {
  border: 2px solid var(--blue);
  background: var(--paper);
  box-shadow: 9px 7px 0 var(--pink);
  color: var(--blue-text);
}

dialog p { margin-top: 0.5rem; color: inherit }

@media (prefers-reduced-motion: reduce) {
  * { animation: none !important; transition: none !important }
}

/* In a short window the picture can't use the width, so the notebook does. */
@media (min-width: 75rem) and (max-height: 46rem) {
  .sheet { grid-template-columns: minmax(0, 1fr) 34vw; padding-block: 0.6rem }
}

/* On a phone or an upright tablet, the page scrolls under the picture. */
@media (max-width: 56rem) {
  .sheet {
    display: flex;
    flex-direction: column;
    height: auto;
    padding: 0.75rem;
  }
}
