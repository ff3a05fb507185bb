.fields { padding-top: .75rem; border-top: 1px solid var(--border); text-align: center }
.fields > :first-child { padding-top: 2rem; text-align: start; font-size: .85rem; font-weight: 600 }
.fields :global(input) { min-width: 0; padding-inline: .25rem; text-align: center }
.fields :global(label) { grid-template-columns: 100%; column-gap: 0 }
.clashes:has(.clash) { padding-top: 1rem }
.clash { align-items: center }

@container (width < 44rem) {
  .fields { grid-template-columns: repeat(5, minmax(0, 1fr)); gap: .4rem }
  .fields > :first-child { padding-top: 0 }
}
