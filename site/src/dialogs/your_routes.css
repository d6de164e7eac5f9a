h3 { margin: 18px 0 8px; font: 700 1.15rem var(--font-heading) }

.yours { margin: 0; padding: 0; list-style: none; outline: none }
.yours li { position: relative; display: grid; margin: 0 }
.yours :global(:is(a, .removed)) { grid-template-rows: auto 1fr auto; overflow-wrap: anywhere }

/* The list has no limit, so the browser is spared the pictures that are out of sight. */
.yours :global(.thumbnail) { background: #b66041; content-visibility: auto }

.remove { position: absolute; top: 3px; left: 3px; background: #261d38e6 }
