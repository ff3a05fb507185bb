.chart { margin: 0; padding-bottom: .5rem; font-variant-numeric: tabular-nums }

.plot { align-items: end; padding-top: 1.4rem }
.column {
  position: relative;
  display: flex;
  flex-direction: column-reverse;
  height: var(--chart-height, 13rem);
}
.column > .block { position: relative; flex: none; margin-inline: 14% }
.edged { box-shadow: inset 0 1px 0 var(--card) }
.column > .block span { font-size: .72rem; line-height: 1 }
@media (prefers-reduced-motion: no-preference) {
  .column > div { transition: height .25s, bottom .25s, background-color .15s }
}

.allowance { position: absolute; inset: auto 0 0; background: var(--muted) }
.ceiling {
  position: absolute;
  inset-inline: 0;
  box-shadow: 0 0 0 1px var(--foreground);
  pointer-events: none;
}
.ceiling span {
  position: absolute;
  bottom: 3px;
  inset-inline: 0;
  text-align: center;
  font-size: .75rem;
  color: var(--muted-foreground);
}
.over .allowance { background: var(--destructive-soft) }
.over .ceiling { box-shadow: 0 0 0 1px var(--destructive) }
.over .ceiling span {
  inset-inline: 0 auto;
  padding-inline: 2px;
  background: var(--card);
  color: var(--destructive);
  font-weight: 600;
}

figcaption {
  display: grid;
  gap: .3rem;
  padding-bottom: .25rem;
  font-size: .8rem;
  color: var(--muted-foreground);
}
figcaption strong { color: var(--foreground) }
figcaption span { display: flex; align-items: center; gap: .45rem }
.key { width: 1.1rem; height: .75rem; border-radius: 2px }
.ceiling-key { height: 2px; background: var(--foreground) }

.figures { text-align: center; font-size: .85rem; line-height: 1.7 }
.figures > div { text-align: start; color: var(--muted-foreground) }
.years { border-top: 1px solid var(--border) }
.room span { color: var(--success) }
.room .short {
  color: var(--destructive);
  background: var(--destructive-soft);
  border-radius: 4px;
  font-weight: 700;
}
.later {
  max-width: none;
  margin: .15rem 0 0;
  text-align: end;
  font-size: .75rem;
  color: var(--muted-foreground);
}
.later.danger { color: var(--destructive) }

@container (width < 44rem) {
  figcaption { display: flex; flex-wrap: wrap; gap: .2rem .9rem; margin: -1.4rem 0 1.4rem }
  .figures { font-size: .7rem; line-height: 1.5 }
  .ceiling span { font-size: .7rem; line-height: 1 }
  .column > .block { margin-inline: 6% }
  .column > .block span { display: none }
}
