.amounts {
  display: grid;
  grid-template-columns: repeat(auto-fill, minmax(5.2rem, 1fr));
  gap: .75rem;
}
textarea { min-height: 5rem }
