.board { --label-width: 19rem; --chart-height: 11rem; padding-top: 0 }
.pinned { background: var(--card); padding-top: .5rem; border-bottom: 1px solid var(--border) }

/* The chart stays in view while the lanes scroll, if there's room for both. */
@media screen and (width >= 60rem) and (height >= 45rem) {
  .pinned { position: sticky; top: var(--look-bars); z-index: 1 }
  .year-names { display: none }
  .project * { scroll-margin-block: 22rem 7rem }
}

.heading {
  display: flex;
  flex-wrap: wrap;
  align-items: baseline;
  gap: 0 .75rem;
  padding-block: .9rem .3rem;
}
.heading h2 { font-size: 1rem }

.year-names { text-align: center; font-size: .7rem; color: var(--muted-foreground) }

.project {
  position: relative;
  align-items: center;
  padding-block: .25rem;
  border-top: 1px solid var(--secondary);
}
.label {
  display: grid;
  padding-inline: .6rem .5rem;
  border-inline-start: 4px solid var(--color);
  line-height: 1.3;
  overflow-wrap: anywhere;
}
.label a { color: inherit; font-weight: 600; text-decoration: none }
.label a:hover { text-decoration: underline }
.estimate-mark { --gap: .5rem; padding-top: .2rem }

.cell {
  display: grid;
  grid-template-columns: 100%;
  place-items: center;
  min-width: 0;
  min-height: 0;
  height: 1.9rem;
  padding: 0;
  border-radius: 4px;
  font-size: .8rem;
}
button.cell:hover {
  background: var(--secondary);
  outline: 2px solid var(--color);
  outline-offset: -1px;
}
.cell .block { width: 100%; height: 100%; border-radius: 4px; font-variant-numeric: tabular-nums }
.mark { width: 10px; height: 1px; background: var(--input); opacity: .5 }
.offered .mark {
  height: 10px;
  opacity: 1;
  border: 2px solid var(--success-mark);
  border-radius: 50%;
  background: none;
}
.earliest {
  padding: .15rem .6rem;
  border: 2px solid var(--success-mark);
  border-radius: 1rem;
  background: var(--success-soft);
  color: var(--success);
  font-weight: 700;
}

/* This lies over the years, so that lanes don't move under the pointer when it comes and goes. */
.no-start {
  position: absolute;
  grid-column: -11 / -1;
  justify-self: center;
  align-self: center;
  inset-block: 0;
  height: fit-content;
  padding-inline: .6rem;
  background: var(--card);
  text-align: center;
  line-height: 1.1;
  pointer-events: none;
}

@container (width < 44rem) {
  /* Here it would hide the years, so it goes under them. */
  .no-start {
    position: static;
    grid-column: 1 / -1;
    justify-self: start;
    padding-block: .2rem;
    text-align: start;
    line-height: 1.3;
  }
  .label { margin-bottom: .3rem }
  .cell { font-size: .68rem; line-height: 1.1; text-align: center }
  .earliest {
    padding-inline: 0;
    width: 100%;
    border-width: 1px;
    border-radius: 4px;
    text-align: center;
    font-size: .62rem;
  }
}
