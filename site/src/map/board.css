svg { display: block; width: 100% }

.mat {
  position: relative;
  width: 100%;
  max-width: calc(var(--map-height) * var(--shape));
  margin-inline: auto;
  overflow: hidden;
  border-radius: 18px;
  box-shadow: 0 0 0 1px #ffffff22, 0 18px 50px #0008;
  user-select: none;
}

.board { touch-action: pinch-zoom; cursor: grab }

.postmark { translate: 38px -40px; fill: #1f9d78; stroke: #fff; stroke-width: 3.5; animation: stamp 400ms ease-in }

@keyframes stamp {
  from { opacity: 0; scale: 4 }
}
