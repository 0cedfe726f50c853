@import "stet/look";

@palette { color: #24407e; gray: warm }

:root {
  --font-size: 1rem;
  --font-serif: Charter, "Bitstream Charter", "Iowan Old Style", Cambria, Georgia, serif;
  --font-heading: var(--font-serif);
  --desk: light-dark(#f6f3ec, #161513);
  --paper: light-dark(#fff, #211f1c);
}

html, body { background: var(--desk) }
h1, h2, h3, h4, p { margin: 0 }

/* Headings take the focus too, so everything gets the same thick ring. */
:focus-visible { outline: 3px solid var(--primary-text); outline-offset: 3px }

.page { max-width: 78rem; margin-inline: auto; padding: 0 clamp(1rem, 3vw, 2rem) 4rem }

.masthead {
  display: flex;
  flex-wrap: wrap;
  gap: 0.5rem;
  align-items: center;
  min-height: 4rem;
  padding-block: 0.5rem;
  border-block-end: 3px double var(--border);
}

.wordmark {
  display: flex;
  gap: 0.6rem;
  align-items: center;
  margin-inline-end: auto;
  color: var(--primary-text);
  font: 700 1.2rem var(--font-serif);
}

.sheet-of-paper {
  display: grid;
  gap: 0.85rem;
  padding: 1.1rem clamp(1rem, 2vw, 1.5rem) 1.35rem;
  border: 1px solid var(--border);
  border-radius: 0.6rem;
  background: var(--paper);
  overflow-wrap: anywhere;
}

.wide-dialog { width: min(54rem, 100% - 2rem); max-width: none }
.contract-text { font: 1.1rem / 1.55 var(--font-serif) }
.eyebrow { color: var(--muted-foreground); font: 600 0.85rem var(--font-sans) }

/* Kinds that belong together share a hue. */
[class*="kind-"] { --hue: 80; --chroma: 0.01 }
.kind-amount, .kind-number { --hue: 75; --chroma: 0.13 }
.kind-date { --hue: 195; --chroma: 0.1 }
.kind-dropped_negation, .kind-added_negation { --hue: 20; --chroma: 0.13 }
.kind-obligation { --hue: 260; --chroma: 0.11 }
.kind-definition, .kind-term, .kind-reference { --hue: 315; --chroma: 0.12 }
.kind-moved { --hue: 230; --chroma: 0.06 }
.kind-other { --hue: 135; --chroma: 0.09 }
