@import "stet/look";

/* The build works out the page's colors from this one, which is the blue of a night sky. */
@palette { color: #3f48b5; gray: warm }

:root { --gold: #f2b544 }

main form { max-width: none }

.sign-in { width: 100%; max-width: 24rem; margin-inline: auto }
.signed-out { visibility: hidden }
.sign-in-again { width: 26rem; border: 0; background: none; box-shadow: none }
.sign-in-again[open] { display: grid; gap: 1rem }
.sign-in-again > .row { order: -1 }
.sign-in-again::backdrop { background: var(--background) }
fieldset[name=code] { display: contents }

/* A sheet holds lanes. Each lane has a label and then one cell for each of the ten years. */
.sheet { container-type: inline-size }
.lane {
  display: grid;
  grid-template-columns: var(--label-width, 8rem) repeat(10, minmax(0, 1fr));
  column-gap: 3px;
}
@container (width < 44rem) {
  .lane { grid-template-columns: repeat(10, minmax(0, 1fr)); column-gap: 2px }
  .lane > :first-child { grid-column: 1 / -1 }
}

/* A block is one project's cost in one year: solid while it's built, and faded once it runs. */
.block { display: grid; place-items: center; background: var(--color); color: #fff }
.block.running {
  background: light-dark(color-mix(in oklab, var(--color) 32%, #fff), color-mix(in oklab, var(--color) 56%, var(--card)));
  color: var(--foreground);
}
.block.tried {
  background-image: repeating-linear-gradient(135deg, transparent 0 5px, color-mix(in oklab, var(--card) 28%, transparent) 5px 8px);
}
.color-0 { --color: #7b8090 }
.color-1 { --color: #4350c4 }
.color-2 { --color: #0f8277 }
.color-3 { --color: #b86a0c }
.color-4 { --color: #a8447f }
.color-5 { --color: #2479b5 }
.color-6 { --color: #5c8022 }
.color-7 { --color: #7a4fc9 }
.color-8 { --color: #a5502f }
.color-9 { --color: #4f7391 }
.color-10 { --color: #857317 }
.color-11 { --color: #256b3f }
.color-12 { --color: #c0436a }

/* What people have written keeps its line breaks, and can't widen the page. */
.prose { white-space: pre-wrap; overflow-wrap: anywhere }
h1, h2, p, small, li, .stats dd { overflow-wrap: anywhere }
.stats dd.words { font-size: 1.15rem; line-height: 2.1rem; letter-spacing: 0 }
