.history { display: grid; gap: 1rem; margin: 0; padding: 0; list-style: none }
.history li { display: grid; grid-template-columns: auto minmax(0, 1fr); gap: .75rem; margin: 0 }
.event { margin: 0 }
.remark {
  margin-block: .35rem;
  padding: .5rem .75rem;
  border-radius: var(--radius);
  background: var(--secondary);
}
