.welcome {
  display: grid;
  grid-template-columns: repeat(auto-fit, minmax(min(26rem, 100%), 1fr));
  gap: 3rem;
  align-items: center;
  padding-block: 3.5rem;
}

.pitch { display: grid; gap: 1.25rem; justify-items: start }
.pitch p { font-size: 1.15rem; line-height: 1.55 }
.pitch button { font-size: 1.05rem; padding: 0.75rem 1.4rem; height: auto }
h1 { font-size: clamp(2rem, 3.2vw, 2.6rem); line-height: 1.15 }
h1 em { display: block; color: var(--primary-text) }
.example { box-shadow: 0 1.5rem 3rem -1.5rem rgb(40 30 10 / 30%) }
