.effects > li > :global(svg) { flex: none; width: 7.5rem; height: 5.2rem }
.effects > li > div { flex: 1 }
.effects p { margin: 0 }
.effects strong { overflow-wrap: anywhere }
