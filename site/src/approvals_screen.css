.queue { display: grid; gap: 1rem; padding: 0; list-style: none }
.queue > li { display: grid; gap: 1rem 2rem; align-items: center }
.queue > li > :global(svg) { aspect-ratio: 3 / 2 }
.stack { --gap: 0.6rem }

@media (width >= 56rem) {
  .queue > li { grid-template-columns: 16rem 1fr 18rem }
}
