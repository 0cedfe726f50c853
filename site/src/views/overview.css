.overview {
  display: flex;
  flex-wrap: wrap;
  gap: 0.7rem 2rem;
  justify-content: space-between;
  padding: 1.1rem clamp(1rem, 2vw, 1.5rem);
  border: 1px solid transparent;
  border-radius: 0.6rem;
  background: #1b2b52;
  color: #f3f0e6;
  overflow-wrap: anywhere;
}

.counts { font: 700 1.45rem / 1.2 var(--font-serif) }
svg { width: 100%; height: 1.5rem; background: #32446f; fill: #f2c45a; shape-rendering: crispEdges }

/* The count stays in sight where there's room, but never takes up a magnified screen. */
@media screen and (width >= 56rem) and (height >= 44rem) {
  .overview { position: sticky; top: 0.5rem; z-index: 1; box-shadow: 0 -0.4rem 0 0.4rem var(--desk) }
}
