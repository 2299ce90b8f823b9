.layer { display: block; width: 100%; height: auto }
rect { vector-effect: non-scaling-stroke }
text { fill: var(--muted-foreground) }

.deck { fill: var(--deck) }
.edge { fill: none; stroke: var(--deck-edge); stroke-width: 1.5 }

.carton rect { fill: var(--lengthwise); stroke: var(--seam); stroke-width: 1 }
.carton.crosswise rect { fill: var(--crosswise) }
.carton.over rect { fill: var(--over); stroke: var(--over-seam) }
.carton path { stroke: #fff; stroke-opacity: 0.35 }
