.stars, .stars span { display: inline-flex; gap: .1em }
.stars :global(svg) { width: 1em; height: 1em; color: #95858b }
.earned :global(svg) { color: #d98e12; fill: var(--amber) }
