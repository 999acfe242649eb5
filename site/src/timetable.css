.timetable { width: min(56rem, 100vw - 1.5rem); max-width: none }
header { display: flex; align-items: center; gap: 1rem; margin-bottom: 1rem }
header p { margin: 0 auto 0 0; color: var(--gold) }
h2 { margin: 0; font-size: 1.6rem }
h3 { margin: 0; color: var(--faint-chalk); font-size: 0.85rem }

.week { display: grid; grid-template-columns: repeat(5, 1fr); gap: 0.6rem }
section { display: grid; grid-template-rows: auto repeat(3, 1fr); gap: 0.6rem; margin: 0 }

.period {
  display: flex;
  flex-direction: column;
  align-items: start;
  gap: 0.2rem;
  padding: 0.7rem;
  border: 2px solid transparent;
  border-radius: 8px;
  background: var(--slate);
  color: var(--chalk);
  line-height: 1.2;
  text-align: start;
  white-space: normal;
}

.period small { margin-bottom: auto; padding-bottom: 0.3rem; color: var(--faint-chalk) }
.period:hover { background: #2f554d }
.period[aria-current="true"] { border-color: var(--gold) }

@media (max-width: 760px) {
  .week { grid-template-columns: 1fr }
  section { grid-template: auto auto / repeat(3, minmax(0, 1fr)); gap: 0.3rem }
  h3 { grid-column: 1 / -1 }
  header { gap: 0.6rem; font-size: 0.85rem }
  .period { padding: 0.45rem; font-size: 0.8rem }
}
