.gliding { transition: translate var(--frame-time) linear }
.turning { transition: rotate 140ms ease-out, translate 140ms ease-out, scale 140ms ease-out }

.shade { fill: #2a1420; opacity: .18 }
.wheels { fill: #26201f }
.painted { fill: var(--truck); stroke: #26201f; stroke-width: 2; transition: fill 300ms }
.dry .painted { fill: color-mix(in srgb, var(--truck) 30%, #99928a) }
.glass { fill: #1f3440 }
.lamps { stroke: #fff6c4; stroke-width: 3; stroke-linecap: round }
.ribs { stroke: #26201f; stroke-opacity: .22; stroke-width: 2 }

text { font: 800 15px var(--font-sans); text-anchor: middle }
.numeral { fill: #1d1720; font-size: 26px }

.fuel-tag { fill: var(--tag-text, #fff3dc) }
.fuel-tag > * { scale: 1.1 }
.fuel-tag rect { fill: var(--tag, #2a2030) }
.fuel-tag path { fill: var(--amber) }
.fuel-tag.dry { --tag: #b3231c; --tag-text: #fff }

.tracks {
  fill: none;
  stroke: #6b4423;
  stroke-opacity: .12;
  stroke-width: 20;
  stroke-dasharray: 5 5;
  stroke-linejoin: round;
}

.splash { fill: none; stroke: #fff; stroke-width: 7; opacity: 0; animation: splash 700ms ease-out }

@keyframes splash {
  from { opacity: 1; scale: .4 }
  to { opacity: 0; scale: 1.2 }
}

@media (max-width: 520px) {
  .numeral { translate: 0 3px; font-size: 35px }

  /* The can makes way for larger figures. */
  .fuel-tag > * { scale: 1.45; translate: 0 4px }
  .fuel-tag path { display: none }
  .fuel-tag text { font-size: 18px; translate: 0 6px }
  .fuel-tag path + text { font-size: 24px; letter-spacing: -.04em; translate: -9px 9px }
}
