.comparison { max-width: 32rem; font-variant-numeric: tabular-nums }

/* The two figures stay side by side on a phone, however long they are. */
.comparison :global(td) { white-space: normal }

.estimate-verdict { --gap: .5rem }
