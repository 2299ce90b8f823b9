aside > :global(.layer) { max-height: 19rem }
.preview-load { display: flex; gap: 1.5rem; align-items: center }
.preview-load > :global(.figures) { flex: 1 }
.preview-load > :global(.load) { flex: 0 0 32%; max-height: 15rem }

/* On a phone the preview is out of sight, so a small drawing goes under the rows. */
.near-preview { display: none }

@media (width < 40rem) {
  .near-preview { display: block }
  .near-preview > :global(.layer) { max-height: 10rem }
  aside > :global(.layer), .preview-load > :global(.load) { display: none }
}
