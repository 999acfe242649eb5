.classroom {
  position: relative;
  container-type: inline-size;
  user-select: none;
}

canvas {
  display: block;
  width: 100%;
  aspect-ratio: 1000 / 730;
}

.hook {
  position: absolute;
  display: flex;
  align-items: end;
  justify-content: center;
  min-height: 0;
  padding: 0;
  border-radius: 1.6cqw;
  background: none;
  cursor: pointer;
  touch-action: none;
  -webkit-tap-highlight-color: transparent;
}

.hook span {
  display: grid;
  place-items: center;
  width: max(3cqw, 17px);
  aspect-ratio: 1;
  border-radius: 50%;
  background: #33262a;
  color: #ffe9b8;
  font-size: max(1.7cqw, 11px);
  font-weight: 700;
  line-height: 1;
}

.hook[aria-pressed="true"] span {
  background: var(--gold);
  color: #33262a;
}

.hook[aria-pressed="true"]:enabled { cursor: grab }
.hook.tried span { outline: 2px dashed #fff6e0; outline-offset: 2px }

.hook.hinted span {
  background: #8fe3a8;
  color: var(--ink);
  box-shadow: 0 0 0 0.7cqw #8fe3a866;
  animation: beckon 0.6s ease-in-out infinite alternate;
}

@keyframes beckon {
  to { scale: 1.3 }
}

@media (prefers-reduced-motion: reduce) {
  .hook.hinted span { animation: none }
}

.dead-end {
  position: absolute;
  inset: 0.5cqw 0 auto;
  display: flex;
  align-items: center;
  gap: 0.7rem;
  width: fit-content;
  margin: 0 auto;
  padding: 0.3rem 0.3rem 0.3rem 0.8rem;
  border-radius: 10px;
  background: var(--ink);
  font-size: 0.9rem;
}

/* On a picture that's small for its type, the notice reaches down to a preview's signs. */
@container (max-width: 20rem) {
  .tried ~ .dead-end { opacity: 0 }
}

.caption {
  display: grid;
  place-items: center;
  margin: 0;
  padding: 0.35rem 1rem;
  line-height: 1.35;
  text-align: center;
}

.maybe { font-style: italic }
.maybe b { color: var(--gold) }
