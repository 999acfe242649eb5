.timetable {
  width: min(56rem, 100vw - 1.5rem);
  max-width: none;
  padding-top: 0;
  scroll-padding-top: 4.25rem;
}

header { display: flex; align-items: center; justify-content: space-between; margin: 0 0 0.5rem }
header p { margin: 0; color: var(--gold) }
h2 { margin: 0; font-size: 1.6rem }
h3 { margin: 0; font: 700 1.2rem var(--font-heading) }
h4 { margin: 0; color: var(--faint-chalk); font-size: 0.85rem }

/* Close stays in reach, however far down the rooms one goes. */
.top { position: sticky; top: 0; z-index: 1; height: 3.75rem; margin: 0; background: inherit }

.week { display: grid; grid-template-columns: repeat(5, 1fr); gap: 0.6rem }
.week section { display: grid; grid-template-rows: auto repeat(3, 1fr); gap: 0.6rem; margin: 0 }

.period, .room {
  display: flex;
  flex-direction: column;
  gap: 0.2rem;
  border: 2px solid transparent;
  border-radius: 8px;
  background: var(--slate);
  color: var(--chalk);
  line-height: 1.2;
}

.period { align-items: start; padding: 0.7rem; text-align: start; white-space: normal }
.period small { margin-bottom: auto; padding-bottom: 0.3rem; color: var(--faint-chalk) }
:is(.period, .room):hover { background: #2f554d }
:is(.period, .room)[aria-current="true"] { border-color: var(--gold) }

#homework { display: grid; grid-template-columns: minmax(0, 1fr); gap: 0.6rem; margin: 1.5rem 0 0 }
#homework :global([role="tablist"]) { gap: 0 }

#homework :global([role="tab"]) {
  flex: 1;
  flex-direction: column;
  gap: 0;
  min-width: 0;
  height: auto;
  padding: 0.4rem 0.2rem;
  white-space: normal;
}

#homework :global([role="tabpanel"]) { margin: 0; padding: 0 }
.total { color: var(--gold); font-size: 0.85rem }

/* The chosen tab has the theme's highlight behind it, which may be as pale as gold. */
@media (forced-colors: active) {
  .total { color: inherit }
}

.today { display: grid; grid-template-columns: repeat(3, minmax(0, 1fr)); gap: 0.6rem; margin: 0 }
.today h4 { grid-column: 1 / -1 }

.rooms { display: grid; grid-template-columns: repeat(10, minmax(0, 1fr)); gap: 0.3rem }
.room { position: relative; align-items: center; padding: 0.3rem 0; font-size: 0.8rem }
.room b { font-size: 0.95rem }

@media (max-width: 760px) {
  .week { grid-template-columns: 1fr }
  .week section { grid-template: auto auto / repeat(3, minmax(0, 1fr)); gap: 0.3rem }
  .week h4 { grid-column: 1 / -1 }
  .today { gap: 0.3rem }
  header, .total { font-size: 0.8rem }
  .period { padding: 0.45rem; font-size: 0.8rem }
  .rooms { grid-template-columns: repeat(5, minmax(0, 1fr)) }
}
