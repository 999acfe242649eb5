/* The card shares the picture's place, which grows if the card is the taller. */
section {
  position: relative;
  grid-area: 1 / 1;
  align-self: end;
  width: min(25rem, 100% - 32px);
  margin: 0 auto 0.75rem;
  padding: 1rem min(1.4rem, 4vw) 1.2rem;
  border-top: 6px solid var(--gold);
  border-radius: 12px;
  background: #221a2c;
  box-shadow: 0 10px 36px #0009;
  text-align: center;
  animation: rise 0.35s ease-out;
}

.stars { display: flex; justify-content: center; font-size: 1.9rem }
.caught { border-color: #d6455f }
.settling { pointer-events: none }
h2 { margin: 0; font-size: 1.7rem }
p { margin: 0.3rem 0 0 }
footer { display: flex; flex-wrap: wrap; justify-content: center; gap: 0.5rem; margin-top: 0.8rem }
button { max-width: 100%; white-space: normal }

@keyframes rise {
  from { opacity: 0; translate: 0 1rem }
}

/* The card goes under the picture if the window is tall enough to show both without scrolling. */
@media (max-aspect-ratio: 3 / 5) {
  section { grid-row: 3; width: 100%; margin: 0; padding-block: 0.5rem 0.75rem; border-radius: 0 }
}

/* Here the picture takes two rows, as classroom.css has it. */
@media (min-width: 640px) and (max-height: 440px) {
  section { grid-row-end: 3 }
}

@media (prefers-reduced-motion: reduce) {
  section { animation: none }
}
