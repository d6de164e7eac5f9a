/* Where each part goes, and how it shrinks in a small window, is in layout.css. */
.page { background: none }

header { border-bottom: 1px solid #ffffff1c }
h1 { margin: 0 auto 0 0; font-size: 1.3rem; white-space: nowrap }
h1 em { color: var(--amber) }

.briefing h2 { display: inline; margin-right: 12px; font-size: 1.5rem; overflow-wrap: anywhere }
.briefing :global(.copy) { margin-left: 14px }
.briefing p { margin-top: 2px; color: var(--faded) }
