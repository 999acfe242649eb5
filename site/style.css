@import "stet/look";

@palette { color: #f2b632; gray: warm }

:root {
  --font-heading: "Iowan Old Style", Georgia, "Liberation Serif", serif;
  --font-size: 15px;
  --night: #171220;
  --slate: #23403a;
  --chalk: #f4f1e4;
  --faint-chalk: #bccfc4;
  --gold: #ffcf5c;
  --board-width: 20rem;
}

html, body { background: var(--night) }
dialog { background: #221a2c; color: var(--chalk) }
h2 { font-family: var(--font-heading) }

/* The page is as wide as lets the whole picture fit in the window's height. */
.school {
  max-width: calc(max(24rem, (100dvh - 8.75rem) * 1000 / 730) + var(--board-width) + 3rem);
  margin: 0 auto;
  padding: 0 1rem 1rem;
  background: none;
  color: var(--chalk);
}

.school > header { display: flex; align-items: center; gap: 0.25rem; height: 3.75rem }
.school > header button { flex: none }
.school > header button[aria-pressed]:not(:hover) { background: none }

/* The look would color this icon to go on a highlight, and it has none behind it. */
@media (forced-colors: active) {
  .school > header button[aria-pressed="true"]:not(:hover) {
    border-color: Highlight;
    color: ButtonText;
  }
}

/* Where there isn't room for it beside the buttons, the title takes two lines. */
h1 {
  margin: 0 auto 0 0;
  color: var(--gold);
  font-size: 1.7rem;
  font-style: italic;
  text-shadow: 0.09em -0.07em 0 #33439f;
  line-height: 1;
}

main { display: grid; grid-template-columns: minmax(0, 1fr) var(--board-width); gap: 1rem }

.stage {
  display: grid;
  grid-template-columns: minmax(0, 1fr);
  align-self: start;
  overflow: hidden;
  border-radius: 10px;
  background: #2a2036;
}

@media (max-width: 1000px) {
  :root { --board-width: 17rem }
}

@media (max-width: 760px), (orientation: portrait) {
  .school { max-width: clamp(360px, (100dvh - 8.25rem) * 1000 / 730, 60rem); padding: 0 0 1rem }
  .school > header { height: 3.25rem; padding: 0 0.25rem 0 0.75rem }
  h1 { font-size: 1.35rem }
  main { grid-template-columns: minmax(0, 1fr); gap: 0.6rem }
  main > aside { margin: 0 0.5rem }
  .stage { border-radius: 0 }
}

/* A phone that's held sideways has no room under the picture, so the caption goes above the board. */
@media (min-width: 640px) and (max-height: 440px) {
  .school { max-width: 60rem; padding: 0 0.5rem 1rem }
  .school > header { height: 3.25rem }

  main {
    grid-template-columns: clamp(360px, (100dvh - 3.75rem) * 1000 / 730, 50%) minmax(0, 1fr);
    grid-template-rows: min-content auto 1fr;
    gap: 0 0.5rem;
  }

  main > aside { grid-area: 2 / 2 / 4; margin: 0.5rem 0 0 }
  .stage { grid-area: 1 / 1 / 3 / 3; grid-template: subgrid / subgrid; background: none }
}
