.results { display: grid; gap: 1rem; margin: 0; padding: 0; list-style: none }
header { display: flex; gap: 1rem; align-items: center; justify-content: space-between }
h3 { font-size: 1.15rem; scroll-margin-block-start: 2rem }
.result:focus-within { border-color: var(--primary-text) }
.reading { display: grid; gap: inherit }
.aside { font-size: 0.85rem }

button { flex: none }
.other-half { justify-self: start; white-space: normal; text-align: start }
button[aria-pressed="true"] { background: #f2c45a; color: #2b2004 }
button[aria-pressed="true"] :global(svg) { fill: currentColor }

/* This keeps the focus from going under the overview, when that sticks to the top. */
@media screen and (width >= 56rem) and (height >= 44rem) {
  h3, button, .result :global(summary) { scroll-margin-block-start: 12rem }
}
