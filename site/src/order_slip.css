.slip {
  grid-area: order;
  padding: 0.9rem 1rem;
  border: 7px solid transparent;
  border-radius: 4px;
  background:
    linear-gradient(#f6edd8, #efe2c4) padding-box,
    repeating-linear-gradient(-45deg, #c4372f 0 12px, #f6edd8 0 22px, #2a5ba8 0 34px, #f6edd8 0 44px) border-box;
  box-shadow: 0 8px 24px #0007;
  color: #2c241c;
  overflow-wrap: anywhere;
}

.serial, h3 {
  font: 700 0.75rem var(--font-typed);
  letter-spacing: 0.08em;
  text-transform: uppercase;
  color: #99291f;
}
.serial { position: relative; --postmark-inset: 0 0 auto auto; }
h2 { margin: 0.15rem 0 0.4rem; font-size: 1.45rem; line-height: 1.15; }
.story, details p { font: 1rem/1.35 var(--font-heading); white-space: pre-line; }

.mailbag, dl, details {
  margin-top: 0.6rem;
  padding: 0.5rem 0 0;
  border: 0;
  border-top: 1px dashed #a8966f;
  border-radius: 0;
}
ul {
  display: grid;
  grid-template-columns: repeat(auto-fill, minmax(13.5rem, 1fr));
  margin: 0;
  padding: 0;
  list-style: none;
}
li {
  display: flex;
  align-items: center;
  gap: 0.5rem;
  margin: 0;
  padding: 0.15rem 0.3rem;
  font-size: 0.82rem;
  line-height: 1.15;
}
li.wanted { background: #d9c59355; }
li b { flex: none; width: 2.9rem; white-space: nowrap; }
li i { display: block; font-style: normal; font-weight: 700; }

dl { display: flex; gap: 1.4rem; margin-bottom: 0; font-size: 0.82rem; }
dl div { display: flex; gap: 0.3rem; }
dt { color: #66573f; font-size: inherit; }
dd { margin: 0; font-weight: 700; }

summary { padding: 0; font-size: 0.85rem; color: #24508f; }
details p { margin-top: 0.3rem; font-style: italic; }

.segmented { display: flex; width: 100%; margin-block: 0.35rem 0.5rem; background: #d9c593; }
.segmented button { flex: 1; color: #2c241c; }
.segmented button[aria-pressed=true] { background: #24508f; color: #fffaf0; }
