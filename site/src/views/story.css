.inks { display: grid; gap: 0.6rem; margin: 0.3rem 0; padding: 0; list-style: none }
.inks li { position: relative; margin: 0; padding-left: 2rem }

.inks li::before {
  content: "";
  position: absolute;
  left: 0;
  width: 1.3rem;
  height: 1.3rem;
  border-radius: 50%;
  background: url(../../grain.svg) var(--swatch);
}

.morning { --swatch: var(--blue) }
.yours { --swatch: var(--pink) }
.theirs { --swatch: var(--yellow) }

.recital { color: var(--pink-text); font-size: 1.15rem; font-style: italic }
.doubtful { color: var(--blue-text); text-decoration: underline wavy var(--pink) }

mark { background: var(--yellow-wash); color: var(--overprint) }

details { margin-top: auto }
details p { margin-top: 0.6rem }
