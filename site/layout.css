/* Where everything goes in each size of window. There are three layouts, and where a window fits
   more than one, the later overrides the earlier.

   Wide       The caption is under the picture, and the board is beside them both.
   Upright    Up to 760 wide, or taller than it's wide. The board is under the caption.
   Sideways   From 640 wide, and up to 440 high. The caption and the board are beside the picture.

   A few smaller changes cut across them, and come last. timetable.css lays out its own dialog. */

/* Wide */

:root {
  --header-height: 3.75rem;
  --caption-height: 3.75rem;
  --phone-caption-height: 5rem;
  --board-width: 20rem;
  --gutter: 1rem;

  /* How much of the window's height isn't for the picture. Each layout has its own. */
  --reserved-height: calc(var(--header-height) + var(--caption-height) + var(--gutter) + 0.25rem);

  /* The picture is 1000 by 730, so at this width it just fills the rest of that height. */
  --fitting-width: calc((100dvh - var(--reserved-height)) * 1000 / 730);
}

.school {
  max-width: calc(max(24rem, var(--fitting-width)) + var(--board-width) + 3 * var(--gutter));
  margin: 0 auto;
  padding: 0 var(--gutter) var(--gutter);
}

.school > header { height: var(--header-height) }
main { display: grid; grid-template-columns: minmax(0, 1fr) var(--board-width); gap: var(--gutter) }

.stage {
  display: grid;
  grid-template-areas: "picture" "caption" "below";
  grid-template-columns: minmax(0, 1fr);
  align-self: start;
  overflow: hidden;
  border-radius: 10px;
  background: var(--dusk);
}

.classroom { grid-area: picture; align-self: start }
.caption { grid-area: caption; min-height: var(--caption-height) }

/* The result's card shares the picture's place, which grows if the card is the taller. */
.stage > section { grid-area: picture; align-self: end }

@media (max-width: 1000px) {
  :root { --board-width: 17rem }
}

/* Upright */

@media (max-width: 760px), (orientation: portrait) {
  :root {
    --header-height: 3.25rem;
    --reserved-height: calc(var(--header-height) + var(--phone-caption-height));
  }

  .school { max-width: clamp(360px, var(--fitting-width), 60rem); padding-inline: 0 }
  .school > header { padding: 0 0.25rem 0 0.75rem }
  .school h1 { font-size: 1.35rem }
  main { grid-template-columns: minmax(0, 1fr); gap: 0.6rem }
  main > aside { margin: 0 0.5rem }
  .stage { border-radius: 0 }
}

@media (max-width: 760px) {
  .caption { min-height: var(--phone-caption-height); font-size: 0.88rem }
}

/* Sideways */

@media (min-width: 640px) and (max-height: 440px) {
  :root {
    --header-height: 3.25rem;
    --reserved-height: calc(var(--header-height) + 0.5rem);
  }

  .school { max-width: 60rem; padding-inline: 0.5rem }

  main {
    grid-template-areas:
      "picture caption"
      "picture board"
      ".       board";
    grid-template-columns: clamp(360px, var(--fitting-width), 50%) minmax(0, 1fr);
    grid-template-rows: min-content auto 1fr;
    gap: 0 0.5rem;
  }

  main > aside { grid-area: board; margin: 0.5rem 0 0 }

  /* The stage holds both the picture and the caption, so it reaches in behind the board. */
  .stage {
    grid-row: picture;
    grid-column: picture / caption;
    grid-template: subgrid / subgrid;
    background: none;
  }

  .stage canvas, .caption { border-radius: 10px }
  .caption { min-height: 6rem; background: var(--dusk); font-size: 0.88rem }
}

/* Across the layouts */

/* The card goes under the caption if the window is tall enough to show it all without scrolling. */
@media (max-aspect-ratio: 3 / 5) {
  .stage > section {
    grid-area: below;
    width: 100%;
    margin: 0;
    padding-block: 0.5rem 0.75rem;
    border-radius: 0;
  }
}

/* Where the board may run off the screen, its buttons come first. */
@media (max-width: 760px), (orientation: portrait), (max-height: 740px) {
  aside .buttons { order: -1 }
}

/* A phone's first screen has only the top of the board, so the score goes there, in a line. */
@media (max-width: 760px), (max-height: 440px) {
  main > aside { padding-top: 0.25rem }

  aside dl {
    flex-wrap: wrap;
    justify-content: space-between;
    order: -2;
    column-gap: 0.5rem;
    padding: 0.25rem 0 0.4rem;
    border-top: none;
  }

  aside dl div { display: flex; flex: none; align-items: baseline; gap: 0.4rem }
  aside dd { font-size: 1.4rem }
}
