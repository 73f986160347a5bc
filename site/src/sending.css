.sending {
  display: grid;
  gap: 0.4rem;
  margin-top: 0.6rem;
  padding-top: 0.6rem;
  border-top: 1px dashed #a8966f;
}
.sending button { background: #24508f; color: #fffaf0; }
.sending p { margin: 0; color: #66573f; font-size: 0.82rem; }
textarea {
  width: 100%;
  height: 3.6rem;
  min-height: 0;
  field-sizing: fixed;
  background: #fffaf0;
  font: 0.75rem/1.2 var(--font-typed);
  word-break: break-all;
}
