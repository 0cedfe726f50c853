.ways {
  grid-column: 1 / -1;
  display: grid;
  grid-template-columns: subgrid;
  row-gap: 1rem;
}

.alert { grid-column: 1 / -1; overflow-wrap: anywhere }
.way { display: flex; flex-direction: column; align-items: start; max-width: none }
.way :global(button) { margin-block-start: auto }
textarea { width: 100%; min-height: 4rem; max-height: 14rem }
code { white-space: nowrap }
