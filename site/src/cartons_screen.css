.pattern { display: grid; grid-template-columns: 4.5rem auto; gap: 0.75rem; align-items: center }
.pattern > :global(svg) { width: 4.5rem; height: 3.1rem }
.pattern small { display: block }
