button {
  gap: 0.3rem;
  border-color: #ffffff40;
  background: #ffffff10;
  color: var(--chalk);
}

button:hover { background: #ffffff28 }

textarea {
  width: 100%;
  min-height: 0;
  margin-top: 0.5rem;
  background: #221a2c;
  color: var(--chalk);
  resize: none;
  word-break: break-all;
}
