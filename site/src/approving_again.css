.report { display: flex; gap: 1rem; align-items: start }
.report > div { flex: 1; align-self: center; overflow-wrap: anywhere }
.report p { margin: 0 }
.report ul { margin-block: 0.5rem 0 }
