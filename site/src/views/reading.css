.changes { display: grid; gap: 0.35rem }
.change, .difference { line-height: 1.7 }
.differences { margin: 0; padding-inline-start: 1.5rem }
.deed, .wording { margin-inline-end: 0.25rem }

.kind {
  position: relative;
  padding: 0.12rem 0.5rem;
  border: 1px solid transparent;
  border-radius: 1rem;
  background: light-dark(oklch(94% calc(var(--chroma) / 3) var(--hue)), oklch(32% calc(var(--chroma) / 2) var(--hue)));
  color: light-dark(oklch(37% var(--chroma) var(--hue)), oklch(91% calc(var(--chroma) / 2) var(--hue)));
  font-size: 0.8rem;
  font-weight: 600;
  white-space: nowrap;
}

.pause { font-size: 0 }
.sides { position: relative; display: grid; gap: 0.5rem }
.spoken { user-select: none }

.version {
  display: grid;
  grid-template-columns: 4.75rem minmax(0, 1fr);
  align-items: baseline;
  padding-inline-start: 0.75rem;
  border-inline-start: 3px solid var(--ink);
}

.before { --ink: light-dark(#9c1c22, #ffb3ad); --wash: light-dark(#fde4e1, #52201f) }
.after { --ink: light-dark(#0d5c36, #97e6b8); --wash: light-dark(#d9f4e1, #143d29) }
.version b { color: var(--ink) }

/* Lines mark the changes as well as colors do. */
.changed { background: var(--wash); color: var(--ink); font-weight: 700; border-radius: 3px }
.before .changed { text-decoration: line-through 1px }
.after .changed { text-decoration: underline 2px; text-underline-offset: 0.2em }

@media (width < 36rem) {
  .version { grid-template-columns: minmax(0, 1fr) }
}
