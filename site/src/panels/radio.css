/* layout.css depends on this radio's height, and draws it tighter in a small window. */
.radio {
  position: relative;
  display: grid;
  gap: 12px;
  padding: 14px;
  border-radius: 18px;
  background: linear-gradient(#5b6444, #414932);
  box-shadow: inset 0 2px #ffffff30, inset 0 -4px #0004, 0 14px 36px #0007;
}

/* The aerial and the tuning knob. */
.radio::before, .radio::after { content: ""; position: absolute; bottom: 100% }
.radio::before { right: 30px; width: 11px; height: 64px; border-radius: 6px 6px 0 0; background: linear-gradient(90deg, #77747c, #35333a) }
.radio::after { right: 64px; width: 38px; height: 14px; border-radius: 4px 4px 0 0; background: repeating-linear-gradient(90deg, #77747c 0 3px, #35333a 3px 6px) }

.display {
  display: grid;
  grid-template-columns: minmax(0, 1fr);
  gap: 7px;
  padding: 10px 12px;
  border-radius: 9px;
  background: repeating-linear-gradient(#1b150b 0 2px, #20190d 2px 4px);
  box-shadow: inset 0 2px 8px #000, 0 1px #ffffff30;
  color: var(--amber);
  font: 13px/1.35 var(--font-radio);
}

.tally { display: flex; justify-content: space-between; font-size: 15px; text-transform: uppercase }

/* There is room for the longest news, so that the keys stay still under a finger. */
.chatter { height: 4lh; overflow-y: auto; text-shadow: 0 0 8px #ffb02e66 }

/* A long list of orders slides off to the left, and leaves the latest in sight. */
.orders {
  display: flex;
  justify-content: flex-end;
  gap: 2px;
  width: fit-content;
  max-width: 100%;
  margin: 0;
  padding: 0;
  overflow: hidden;
  list-style: none;
}

.orders li { flex: none; width: 17px; height: 18px; margin: 0; border-radius: 3px; background: #ffc45c26; text-align: center }

/* The slots that are still empty give way first, since a made route can have a long par. */
.orders li:not(.given) { flex-shrink: 1; min-width: 0 }
.orders .given { background: var(--amber); color: #1b150b; font-weight: 700 }
.orders .over { background: var(--alarm) }

.keypad {
  display: grid;
  grid-template: "undo north redo" 46px "west speaker east" 46px "restart south hint" 46px / 1fr 1fr 1fr;
  gap: 10px 8px;
}

.keypad button { height: auto; min-height: 0; padding: 0; border: 0; border-radius: 9px }
.keypad button:active { translate: 0 2px; box-shadow: none }

.order { background: #f1e4c6; color: #2a2418; box-shadow: 0 3px #8d7f5e }
.order:hover:enabled { background: #fff7e2 }
.order :global(svg) { width: 26px; height: 26px; fill: currentColor; rotate: var(--bearing) }
.order.hinted:enabled { background: var(--amber); box-shadow: 0 3px #a8761c, 0 0 22px var(--amber) }
.north { grid-area: north; --bearing: 0deg }
.east { grid-area: east; --bearing: 90deg }
.south { grid-area: south; --bearing: 180deg }
.west { grid-area: west; --bearing: 270deg }

.aside { margin: 6px 8px; background: #2b3121; color: #ece6cf; font-size: 13px; box-shadow: 0 2px #171b11 }
.aside:hover:enabled { background: #353d29 }
.undo { grid-area: undo }
.redo { grid-area: redo }
.hint { grid-area: hint }
.restart { grid-area: restart }

.speaker {
  grid-area: speaker;
  place-self: center;
  width: 80px;
  height: 40px;
  background: radial-gradient(currentColor 2px, transparent 2.6px) 0 0 / 8px 8px;
  color: #20251a;
  transition: color 150ms;
}

.on-air { color: var(--amber) }
