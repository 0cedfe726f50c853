.workspace {
  display: grid;
  grid-template-columns: minmax(0, 1fr);
  gap: 1.25rem 2.5rem;
  align-items: start;
  padding-block-start: 1.5rem;
}

.workspace > header { grid-column: 1 / -1; display: grid; gap: 0.5rem; justify-items: start }
h1 { font-size: 1.75rem; overflow-wrap: anywhere }
.found { display: grid; grid-template-columns: minmax(0, 1fr); gap: 1rem }

@media (width >= 56rem) {
  .workspace { grid-template-columns: 19rem minmax(0, 1fr) }
}
