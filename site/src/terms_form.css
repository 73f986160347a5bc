.terms {
  display: grid;
  gap: 0.8rem;
  padding: 0.7rem;
  border: 1px solid var(--edge);
  border-radius: 10px;
  background: var(--panel);
  font-size: 0.85rem;
}
fieldset { display: grid; gap: 0.35rem; min-width: 0; margin: 0; padding: 0; border: 0; }
legend {
  margin-bottom: 0.35rem;
  padding: 0;
  color: var(--brass);
  font: 700 0.85rem var(--font-typed);
  text-transform: uppercase;
}
button { justify-self: start; }
small { color: var(--faint); }
select { width: 100%; min-width: 0; }

.line {
  display: grid;
  grid-template-columns: 3.6rem minmax(0, 1fr) 2.8rem 4.2rem 2.4rem;
  gap: 0.25rem 0.4rem;
  align-items: center;
}
.line span { color: var(--faint); text-align: end; }

.stock {
  display: grid;
  grid-template-columns: repeat(auto-fill, minmax(14rem, 1fr));
  gap: 0.3rem 1.2rem;
}
.stock label { display: flex; align-items: center; gap: 0.4rem; margin: 0; }
.stock select { flex: none; width: 4.6rem; margin-inline-start: auto; }

/* On a phone the tick goes below its letter, whose name would otherwise be cut short. */
@media (width < 32rem) {
  .line { grid-template-columns: 3.6rem 4.6rem minmax(0, 1fr); margin-bottom: 0.3rem; }
  .line b + select { grid-column: span 2; }
  .line span { text-align: start; }
  .line button { justify-self: end; }
}
