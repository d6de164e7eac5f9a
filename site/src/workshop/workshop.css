/* Where each part goes, and how it shrinks in a small window, is in layout.css. */
.intro h2 { margin: 0 0 2px; font-size: 1.5rem }
.intro p { color: var(--faded) }
.history { display: flex; gap: 8px }

.particulars, .grounds, .garage { position: relative; padding: 10px; border-radius: 18px; background: #120f2299; box-shadow: 0 0 0 1px #ffffff1c }
.particulars { display: grid; grid-template-columns: minmax(0, 1fr) 66px 66px; gap: 8px }
.particulars label { gap: 2px; color: var(--faded); font-size: 13px }
.particulars :is(input, select) { width: 100%; min-width: 0 }
