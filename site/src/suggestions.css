.suggestions { display: grid; grid-template-columns: repeat(3, 1fr); gap: 0.5rem }
button {
  display: grid;
  gap: 0.25rem;
  padding: 0.5rem;
  border: 1px solid var(--border);
  border-radius: var(--radius);
  text-align: center;
}
button:hover { border-color: var(--primary) }
button > :global(svg) { width: 100%; height: 5rem }
