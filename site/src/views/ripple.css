.ripple {
  display: grid;
  gap: 0.35rem;
  padding: 0.85rem 1rem;
  border: 1px solid light-dark(#e6d9ee, #46384f);
  border-radius: 0.5rem;
  background: light-dark(#faf6fc, #29222e);
}

h4 { color: light-dark(#5a2a75, #e3c8f5); font-size: 1rem }
details { margin: 0; padding: 0; border: 0 }
summary { padding-block: 0.2rem; font-weight: 600 }
.touched summary { font-weight: 400 }
.use { margin: 0.3rem 0 0.6rem 1.25rem }
.use b { display: block }
