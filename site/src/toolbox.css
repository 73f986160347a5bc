.toolbox { display: flex; align-items: center; gap: 0.4rem; }
.tools { display: flex; flex: 1; flex-wrap: wrap; gap: 0.35rem; }
.edits { display: flex; }

.tool {
  position: relative;
  display: flex;
  flex-direction: column;
  align-items: center;
  gap: 0;
  min-width: 4.2rem;
  padding: 0.2rem 0.35rem;
  border: 1px solid var(--edge);
  border-radius: 8px;
  background: var(--panel);
  font-size: 0.72rem;
  line-height: 1.3;
}
.tool:hover { border-color: var(--brass); }
.tool[aria-pressed=true] {
  border-color: var(--brass);
  background: #3d3a26;
  box-shadow: 0 0 0 1px var(--brass);
}
svg, .eraser { flex: none; width: 2.5rem; height: 2rem; }
.eraser { display: grid; place-items: center; font-size: 1.3rem; }

.crowded { gap: 0.2rem; }
.crowded .tool { flex: 1; min-width: 2.2rem; max-width: 3.6rem; padding: 0.65rem 0.1rem; }
.crowded .eraser, .crowded svg { width: 100%; }
.crowded .name { display: none; }

.furniture { gap: 0.2rem; margin-bottom: 0.3rem; }
.furniture .tool { flex: 1; min-width: 2.8rem; max-width: 5.5rem; padding-inline: 0; }
.bolted .tool { min-width: 1.9rem; padding-block: 0.3rem; }
.bolted .tool[aria-pressed=false] { background: #46565e; }

.spare {
  position: absolute;
  top: -0.3rem;
  right: -0.25rem;
  width: 1.1rem;
  border-radius: 1rem;
  background: var(--brass);
  color: #241a06;
  font-weight: 700;
  line-height: 1.1rem;
  text-align: center;
}
.spare.gone { background: var(--edge); color: var(--faint); }

.advice { margin: 0.3rem 0 0.4rem; color: var(--faint); font-size: 0.85rem; }
