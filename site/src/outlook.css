.starts { align-items: center; padding-block: .75rem; border-block: 1px solid var(--border) }
.starts > div { font-size: .85rem; font-weight: 600 }
.starts button {
  display: flex;
  flex-wrap: wrap;
  align-items: center;
  justify-content: center;
  gap: 0 .25rem;
  min-width: 0;
  padding: .45rem 0;
  border-radius: var(--radius);
  background: var(--muted);
  color: var(--muted-foreground);
  font-size: .85rem;
}
.starts button :global(svg) { width: .9rem; height: .9rem }
.starts .offered { background: var(--success-soft); color: var(--success); font-weight: 600 }
.starts button:hover { box-shadow: inset 0 0 0 1px currentColor }
.starts [aria-pressed=true] {
  background: var(--destructive-fill);
  color: var(--destructive-foreground);
}
.starts .offered[aria-pressed=true] { background: var(--primary); color: var(--primary-foreground) }

.verdict {
  display: flex;
  flex-wrap: wrap;
  align-items: center;
  justify-content: space-between;
  gap: 1rem;
  padding-top: 1rem;
}
.verdict > .stack { flex: 1 1 20rem; --gap: .5rem }
.shifts { display: flex; flex-wrap: wrap; gap: .35rem; margin: 0; padding: 0; list-style: none }
.shifts li {
  max-width: 100%;
  height: auto;
  margin: 0;
  padding-block: .15rem;
  white-space: normal;
  font-size: .8rem;
}

@container (width < 44rem) {
  .starts button { flex-direction: column; font-size: .68rem }
}
