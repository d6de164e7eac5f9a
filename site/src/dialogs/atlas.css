.atlas { width: min(800px, 100vw - 20px); max-width: none }
.total { color: var(--amber) }

nav, .yours { display: grid; grid-template-columns: repeat(auto-fill, minmax(min(165px, 45%), 1fr)); gap: 10px }

a, .removed { display: grid; gap: 1px; padding: 7px; border-radius: 12px; background: #ffffff0d; color: inherit; font-size: 14px; text-decoration: none }
a:hover { background: #ffffff20 }
a[aria-current] { box-shadow: inset 0 0 0 2px var(--amber) }

.daily { grid-column: 1 / -1; display: flex; align-items: center; gap: 10px; padding: 10px 14px; background: linear-gradient(90deg, #8a3f2e, #43264a); font-size: 16px }
.daily:hover { background: #8a3f2e }
.daily b { flex: none }

.make { grid-column: 1 / -1; display: flex; flex-wrap: wrap; align-items: center; gap: 6px; padding: 5px; border-radius: 12px; background: linear-gradient(90deg, #414932, #2c2c3c) }
.make a { flex: 1 1 auto; display: flex; align-items: center; gap: 10px; padding: 7px 9px; font-size: 16px }
.make a:not(:hover) { background: none }
.make button { height: auto; max-width: 100%; white-space: normal; overflow-wrap: anywhere; font-size: 13px }

.thumbnail { width: 100%; aspect-ratio: 4 / 3; margin-bottom: 4px; border-radius: 7px }
.score { display: flex; align-items: center; justify-content: space-between }
small { color: var(--faded) }

h3 { margin: 18px 0 8px; font: 700 1.15rem var(--font-heading) }

.yours { margin: 0; padding: 0; list-style: none; outline: none }
.yours li { position: relative; display: grid; margin: 0 }
.yours a, .removed { grid-template-rows: auto 1fr auto; overflow-wrap: anywhere }

/* The list has no limit, so the browser is spared the pictures that are out of sight. */
.yours .thumbnail { background: #b66041; content-visibility: auto }

.remove { position: absolute; top: 3px; left: 3px; background: #261d38e6 }

/* It's as large as the card was, so that nothing moves under the pointer. */
.removed { background: none; outline: 1px dashed #ffffff40; outline-offset: -1px; color: var(--faded) }
.removed .thumbnail { opacity: .25 }
.removed s { font-weight: bolder }
