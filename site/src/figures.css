.figures { display: grid; gap: 1rem; align-content: start }
p { margin: 0 }
.total { font-size: 1.15rem; color: var(--muted-foreground) }
.total strong { display: block; font-size: 2.4rem; line-height: 1.1; color: var(--foreground) }

.gauge { display: grid; grid-template-columns: 1fr auto; gap: 0.3rem 1rem }
.track { grid-column: 1 / -1; height: 0.5rem; border-radius: 1rem; background: var(--border) }
.track div { height: 100%; border-radius: inherit; background: var(--primary) }
