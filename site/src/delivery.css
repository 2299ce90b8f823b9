.delivery {
  display: flex;
  flex-wrap: wrap;
  gap: 0.5rem 1rem;
  align-items: center;
  padding-block-start: 1rem;
  border-block-start: 1px solid var(--border);
}
label { display: flex; gap: 0.75rem; align-items: center; margin: 0; white-space: nowrap }
input { width: 7rem }
