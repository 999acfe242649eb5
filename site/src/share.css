button { gap: 0.3rem }

textarea {
  width: 100%;
  min-height: 0;
  margin-top: 0.5rem;
  background: var(--ink);
  color: var(--chalk);
  resize: none;
  word-break: break-all;
}
