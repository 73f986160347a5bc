.handbook {
  width: min(56rem, 100vw - 1.5rem);
  max-width: none;
  background: var(--panel);
  color: var(--chalk);
  font-size: 0.88rem;
}
header { display: flex; align-items: center; justify-content: space-between; }
h2 { margin: 0; font-size: 1.5rem; }
h3 {
  margin: 0.8rem 0 0.2rem;
  color: var(--brass);
  font: 700 0.85rem var(--font-typed);
  text-transform: uppercase;
}
p { margin: 0 0 0.4rem; line-height: 1.4; }

.pages { display: grid; gap: 0 2rem; margin: 0; }
.part { display: flex; align-items: center; gap: 0.7rem; }

@media (width > 46rem) {
  .pages { grid-template-columns: 2fr 1fr; }
}
