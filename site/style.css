@import "stet/look";

@palette { color: #f2b632; gray: warm }

canvas { display: block; width: 1000px; aspect-ratio: 1000 / 730 }
