@import "stet/look";
@import "./layout.css";

@palette { color: #f2b632; gray: warm }

:root {
  --font-heading: "Iowan Old Style", Georgia, "Liberation Serif", serif;
  --font-size: 15px;
  --night: #171220;
  --ink: #221a2c;
  --dusk: #2a2036;
  --slate: #23403a;
  --chalk: #f4f1e4;
  --faint-chalk: #bccfc4;
  --gold: #ffcf5c;
}

html, body { background: var(--night) }
dialog { background: var(--ink); color: var(--chalk) }
h2 { font-family: var(--font-heading) }

.school { background: none; color: var(--chalk) }
.school > header { display: flex; align-items: center; gap: 0.25rem }
.school > header button { flex: none }
.school > header button[aria-pressed]:not(:hover) { background: none }

/* The look would color this icon to go on a highlight, and it has none behind it. */
@media (forced-colors: active) {
  .school > header button[aria-pressed="true"]:not(:hover) {
    border-color: Highlight;
    color: ButtonText;
  }
}

/* Where there isn't room for it beside the buttons, the title takes two lines. */
h1 {
  margin: 0 auto 0 0;
  color: var(--gold);
  font-size: 1.7rem;
  font-style: italic;
  text-shadow: 0.09em -0.07em 0 #33439f;
  line-height: 1;
}

/* A button that's drawn on the chalkboard. */
.chalked { border-color: #ffffff40; background: #ffffff10; color: var(--chalk) }
.chalked:enabled:hover { background: #ffffff28 }
