.squares {
  position: absolute;
  display: grid;
  grid-template-columns: repeat(var(--columns), minmax(0, 1fr));
  grid-auto-rows: minmax(0, 1fr);
  touch-action: none;
  cursor: crosshair;
}

button { width: 100%; height: 100%; min-width: 0; min-height: 0; padding: 0; border: 0; border-radius: 8%; background: none; cursor: inherit; touch-action: none }
button:focus-visible { outline: 3px solid #1d1720; outline-offset: -3px; box-shadow: 0 0 0 2px #fff }

@media (hover: hover) {
  button:hover { background: #ffffff40 }
}
