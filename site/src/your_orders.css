.your-orders {
  width: min(34rem, 100vw - 1.5rem);
  max-width: none;
  background: var(--panel);
  color: var(--chalk);
}
header { display: flex; align-items: center; justify-content: space-between; }
h2 { margin: 0; font-size: 1.5rem; }
li { flex-wrap: nowrap; padding-block: 0.3rem; }

.entry {
  position: relative;
  display: grid;
  flex: 1;
  gap: 0;
  justify-content: start;
  min-width: 0;
  padding: 0.4rem 2rem 0.4rem 0.6rem;
  border-radius: 6px;
  overflow-wrap: anywhere;
  text-align: start;
  white-space: normal;
  --postmark-inset: calc(50% - 0.5rem) 0.6rem auto auto;
}
.entry:hover { background: #fff1; }
.entry[aria-current] { background: #3d3a26; }
.entry b { font: 700 1.1rem var(--font-heading); }
.entry small { color: var(--faint); }
