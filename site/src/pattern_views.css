.plan { display: flex; flex-wrap: wrap; gap: 1.5rem 2.5rem; align-items: center }
.plan > :global(.figures) { flex: 1 1 16rem }
.plan > :global(.load) { flex: 0 1 14rem; margin-inline: auto }
.layers { flex: 6 1 20rem; display: flex; flex-wrap: wrap; gap: 1rem; justify-content: center }
figure { flex: 1 1 12rem; max-width: 32rem; margin: 0 }
figcaption { text-align: center; color: var(--muted-foreground) }
figcaption strong { display: block; color: var(--foreground) }
/* Each line of a note reads in its own direction. */
.note { display: block; white-space: pre-line; unicode-bidi: plaintext; margin: 0 }

.pattern-card { position: relative; display: grid; gap: 0.35rem; align-content: start }
.pattern-card :is(h3, p) { margin: 0 }
.pattern-card small { overflow-wrap: anywhere }
.pattern-card:hover { border-color: var(--primary) }
.pattern-card > :global(svg) { aspect-ratio: 3 / 2; margin-block-end: 0.5rem }
.pattern-card a { color: inherit; text-decoration: none; overflow-wrap: anywhere }
.pattern-card a::after { content: ""; position: absolute; inset: 0 }

/* On a phone, the count comes before the drawings, so that it shows without scrolling. */
@media screen and (width < 40rem) {
  .plan > :global(.figures) { order: -1 }
}
