.atlas { width: min(800px, 100vw - 20px); max-width: none }
.atlas :global(small) { color: var(--faded) }
.total { color: var(--amber) }

nav, .atlas :global(.yours) { display: grid; grid-template-columns: repeat(auto-fill, minmax(min(165px, 45%), 1fr)); gap: 10px }

.make { grid-column: 1 / -1; display: flex; flex-wrap: wrap; align-items: center; gap: 6px; padding: 5px; border-radius: 12px; background: linear-gradient(90deg, #414932, #2c2c3c) }
.make :global(a) { flex: 1 1 auto; display: flex; align-items: center; gap: 10px; padding: 7px 9px; font-size: 16px }
.make :global(a:not(:hover)) { background: none }
.make button { height: auto; max-width: 100%; white-space: normal; overflow-wrap: anywhere; font-size: 13px }
