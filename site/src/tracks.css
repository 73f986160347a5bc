.tracks {
  grid-area: tracks;
  padding: 0.45rem 0.7rem;
  border: 1px solid var(--edge);
  border-radius: 10px;
  background: var(--panel);
  font-size: 0.88rem;
}

.controls {
  display: flex;
  align-items: center;
  gap: 0.2rem 0.7rem;
  min-height: 2.3rem;
  margin-bottom: 0.2rem;
}
.controls input { flex: none; width: 9rem; }
.narration { margin: 0; color: var(--faint); font-size: 0.82rem; line-height: 1.25; }
.narration b { color: var(--brass); }

.picture { margin-block: 0.2rem; }

.caption {
  display: block;
  width: 100%;
  min-height: 0;
  margin: 0;
  padding: 0.1rem 0.5rem;
  border-radius: 5px;
  font-size: inherit;
  text-align: start;
  white-space: normal;
}
button.caption:hover { background: #fff1; }
button.caption[aria-pressed=true] { background: #28244a; }
.filled { color: var(--fits); }
.unfilled { color: var(--short); }
