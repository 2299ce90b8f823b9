.load { display: block; width: 100%; max-height: 22rem }
text { fill: var(--muted-foreground) }
path { vector-effect: non-scaling-stroke; stroke: var(--seam); stroke-width: 0.75; stroke-linejoin: round }

.lengthwise { --color: var(--lengthwise) }
.crosswise { --color: var(--crosswise) }
.wood { --color: #cfc6b4 }
.top { fill: color-mix(in srgb, var(--color), white 22%) }
.front { fill: var(--color) }
.side { fill: color-mix(in srgb, var(--color), black 16%) }
.seams { fill: none }
.limit { fill: none; stroke: var(--primary-text); stroke-width: 1; stroke-dasharray: 4 4 }
