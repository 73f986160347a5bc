.start {
  grid-area: start;
  height: 3.3rem;
  border: 1px solid #f3d795;
  border-radius: 10px;
  background: linear-gradient(#eecb7d, #c4943a);
  box-shadow: 0 3px 0 #6b4f1a;
  color: #241a06;
  font: 700 1.2rem var(--font-heading);
}
.start:hover { filter: brightness(1.08); }
.start:active { translate: 0 2px; box-shadow: 0 1px 0 #6b4f1a; }

.verdict {
  grid-area: verdict;
  display: grid;
  gap: 0.55rem;
  place-content: center;
  justify-items: center;
  min-height: 9.5rem;
  padding: 0.8rem;
  overflow: hidden;
  border: 1px solid var(--edge);
  border-radius: 10px;
  background: var(--panel);
  text-align: center;
}
.verdict h2 { margin: 0; font-size: 1.2rem; }
.verdict p { margin: 0; font-size: 0.86rem; line-height: 1.35; }
.verdict .stamped {
  padding: 0.15rem 0.6rem 0.05rem;
  border: 4px double;
  border-radius: 6px;
  font-family: var(--font-typed);
  font-weight: 700;
  letter-spacing: 0.06em;
  text-transform: uppercase;
  rotate: -3deg;
  animation: thump 220ms ease-in;
}

.findings { grid-area: findings; }
h3 {
  display: flex;
  margin: 0.5rem 0 0.2rem;
  padding: 0 0.55rem;
  color: var(--faint);
  font: 700 0.75rem var(--font-typed);
  text-transform: uppercase;
}
h3:first-child { margin-top: 0; }
h3 span { width: 3.7rem; }
h3 span + span { width: 2.4rem; }

.finding {
  display: flex;
  align-items: center;
  justify-content: start;
  gap: 0.35rem;
  width: 100%;
  height: 2.15rem;
  margin-bottom: 3px;
  padding: 0 0.45rem;
  border: 1px solid transparent;
  border-radius: 6px;
  background: var(--panel);
  color: var(--faint);
  font-size: 0.82rem;
}
button.finding { animation: flash 400ms; }
button.finding:hover { border-color: var(--faint); }
button.finding[aria-pressed=true] { border-color: var(--time); background: #28244a; }
.finding b { width: 0.8rem; font-size: 1.15rem; text-align: center; }
.outcome { margin-left: 0.25rem; }
.untried .outcome { margin-left: 3.85rem; }

.solved { color: var(--fits); }
.unfilled { color: var(--short); }
.paradox { color: var(--clash); }

@media (width < 52rem) {
  .verdict { min-height: 7rem; }
}

@keyframes thump { from { scale: 2.4; opacity: 0; } }
@keyframes flash { from { background: #56469a; } }
