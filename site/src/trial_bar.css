.trial-bar {
  position: sticky;
  bottom: 1rem;
  z-index: 2;
  display: flex;
  flex-wrap: wrap;
  align-items: center;
  gap: .5rem 1rem;
  padding: .75rem 1rem;
  border-color: var(--primary);
  box-shadow: 0 6px 24px #14183840;
}
.trial-bar > .stack { flex: 1 1 18rem; --gap: .35rem; max-height: 25dvh; overflow-y: auto }

/* On a phone the navigation is along the bottom. */
@media (width < 48rem) { .trial-bar { bottom: 4.25rem } }
