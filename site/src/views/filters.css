.filters { display: grid; grid-template-columns: minmax(0, 1fr); gap: 1.1rem }
fieldset { display: grid; gap: 0; margin: 0; padding: 0; border: 0 }
legend { margin-block-end: 0.25rem; padding: 0; font-size: 1rem; font-weight: 600 }
select, input[type="search"] { width: 100% }

.choice { display: flex; gap: 0.6rem; align-items: center; width: 100%; min-height: 1.75rem }
.choice:has(:checked) { font-weight: 600 }
.total { margin-inline-start: auto; color: var(--muted-foreground); font-variant-numeric: tabular-nums }
