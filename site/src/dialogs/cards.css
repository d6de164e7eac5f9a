a, .removed { display: grid; gap: 1px; padding: 7px; border-radius: 12px; background: #ffffff0d; color: inherit; font-size: 14px; text-decoration: none }
a:hover { background: #ffffff20 }
a[aria-current] { box-shadow: inset 0 0 0 2px var(--amber) }

.thumbnail { width: 100%; aspect-ratio: 4 / 3; margin-bottom: 4px; border-radius: 7px }
.score { display: flex; align-items: center; justify-content: space-between }

/* It's as large as the route's card was, so that nothing moves under the pointer. */
.removed { background: none; outline: 1px dashed #ffffff40; outline-offset: -1px; color: var(--faded) }
.removed .thumbnail { opacity: .25 }
.removed s { font-weight: bolder }
