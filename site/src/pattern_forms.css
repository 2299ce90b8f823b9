aside > :global(.layer) { max-height: 19rem }
.preview-load { display: flex; gap: 1.5rem; align-items: center }
.preview-load > :global(.figures) { flex: 1 }
.preview-load > :global(.load) { flex: 0 0 32%; max-height: 15rem }
