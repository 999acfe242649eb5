section {
  position: relative;
  width: min(25rem, 100% - 32px);
  margin: 0 auto 0.75rem;
  padding: 1rem min(1.4rem, 4vw) 1.2rem;
  border-top: 6px solid var(--gold);
  border-radius: 12px;
  background: var(--ink);
  box-shadow: 0 10px 36px #0009;
  text-align: center;
  animation: rise 0.35s ease-out;
}

.stars { display: flex; justify-content: center; font-size: 1.9rem }
.caught { border-color: #d6455f }
.settling { pointer-events: none }
h2 { margin: 0; font-size: 1.7rem }
p { margin: 0.3rem 0 0 }
footer { display: flex; flex-wrap: wrap; justify-content: center; gap: 0.5rem; margin-top: 0.8rem }
button { max-width: 100%; white-space: normal }

@keyframes rise {
  from { opacity: 0; translate: 0 1rem }
}

@media (prefers-reduced-motion: reduce) {
  section { animation: none }
}
