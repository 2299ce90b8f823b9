.row-fields {
  flex: 1;
  display: grid;
  grid-template-columns: 6rem 1fr auto;
  gap: 0.5rem;
  align-items: start;
}
