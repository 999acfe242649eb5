aside {
  display: flex;
  flex-direction: column;
  gap: 0.9rem;
  padding: 1.1rem 1.2rem;
  border: 7px solid #8a5a36;
  border-radius: 10px;
  background: radial-gradient(120% 70% at 30% 15%, #ffffff12, transparent), var(--slate);
  box-shadow: inset 0 0 22px #0007;
  color: var(--chalk);
}

header { display: flex; flex-wrap: wrap; align-items: center; justify-content: space-between }
hgroup { display: contents }

hgroup p {
  width: 100%;
  margin: 0;
  color: var(--gold);
  font-size: 0.78rem;
  font-weight: 600;
  letter-spacing: 0.08em;
  text-transform: uppercase;
}

h2 { margin: 0.1rem 0 0; font-size: 1.75rem; line-height: 1.15 }
.note { margin: 0; line-height: 1.45 }

dl {
  display: flex;
  margin: 0;
  padding: 0.6rem 0;
  border-block: 2px dashed #ffffff26;
  text-align: center;
}

dl div { flex: 1 }
dt { color: var(--faint-chalk); font-size: 0.8rem }
dd { margin: 0; font: 700 1.9rem / 1.1 var(--font-heading); font-variant-numeric: lining-nums }

ul { display: grid; gap: 0.55rem; margin: 0; padding: 0; list-style: none }
li { display: flex; gap: 0.7rem; align-items: center; margin: 0; line-height: 1.25 }
li small { display: block; color: var(--faint-chalk) }
li.truant { order: -1 }
li.truant.out b { text-decoration: line-through 2px var(--gold) }
li.out:not(.truant) small { color: #ffb3a8 }

.mark {
  display: grid;
  flex: none;
  place-items: center;
  width: 2rem;
  height: 2rem;
  border: 2px solid var(--chalk);
  border-radius: 50%;
  background: #8e1230;
}

.truant .mark { background: #1b2f86; color: #ffd23f }
.truant .mark :global(svg) { fill: currentColor }

.legend {
  display: grid;
  grid-template-columns: 1fr 1fr;
  gap: 0.4rem;
  margin-top: auto;
  color: var(--faint-chalk);
  font-size: 0.8rem;
}

.legend span { display: flex; align-items: center; gap: 0.4rem }

.legend i {
  display: grid;
  flex: none;
  place-items: center;
  width: 1.35rem;
  height: 1.35rem;
  border-radius: 50%;
  color: var(--ink);
  font-style: normal;
  font-weight: 800;
}

.legend :global(svg) { width: 0.9rem; height: 0.9rem; stroke-width: 3 }
.swap { background: var(--gold) }
.crowd { background: #d9d2dc }
.exit { background: #8fe3a8 }
.teacher-out { background: #ff8b7d }

.buttons { display: flex; gap: 0.4rem }
.buttons button { flex: 1; gap: 0.25rem; padding-inline: 0.25rem; font-size: 0.88rem }
