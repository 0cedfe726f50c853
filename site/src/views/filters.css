.filters, .fold { display: grid; grid-template-columns: minmax(0, 1fr); gap: 1.1rem }
fieldset { display: grid; gap: 0; margin: 0; padding: 0; border: 0 }
legend { margin-block-end: 0.25rem; padding: 0; font-size: 1rem; font-weight: 600 }
select, input[type="search"] { width: 100% }

.choice { display: flex; gap: 0.6rem; align-items: center; width: 100%; min-height: 1.75rem }
.choice input { margin: 0 }
.choice:has(:checked) { font-weight: 600 }
.total { margin-inline-start: auto; color: var(--muted-foreground); font-variant-numeric: tabular-nums }

@media (width < 56rem) {
  .fold:not(.unfolded) { display: none }
}

@media (width >= 56rem) {
  .unfold { display: none }
}

@media screen and (width >= 56rem) {
  /* The padding leaves room for focus rings inside the part that scrolls. */
  .filters { position: sticky; top: 0; max-height: 100dvh; margin: -0.6rem; padding: 0.6rem; overflow-y: auto }
}
