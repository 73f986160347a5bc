label { gap: 0.1rem; margin-top: 0.45rem; color: #66573f; font-size: 0.82rem; }
input, textarea { width: 100%; background: #fffaf0; color: #2c241c; font: 1rem/1.3 var(--font-heading); }
input { font-weight: 700; }
p { margin: 0; color: #99291f; font-size: 0.82rem; }
