.gravel { fill: #dccdb4 }
.pebbles { fill: #b9a78b }
.scrub { fill: none; stroke: #8b9463; stroke-width: 2.2; stroke-linecap: round }
.grid { fill: none; stroke: #5a3a1e; stroke-opacity: .17; stroke-width: 1.5 }

.dunes { fill: #f3c164; stroke: #f9dc9c; stroke-width: 4 }
.ripples { fill: none; stroke: #d6963a; stroke-width: 3; stroke-linecap: round }

.ridge-shadow { fill: #4a2140; opacity: .2 }
.ridge-foot { fill: #62291f }
.ridge-face { fill: #803828 }
.ridge-top { fill: #a9533a; stroke: #c9754f; stroke-width: 2; stroke-linejoin: round }
.ridge-crest { fill: #b66041 }

text { font: 800 14px var(--font-sans); text-anchor: middle }
.margins text { fill: #fff0dc; font-size: max(16px, var(--span) * .017); dominant-baseline: central }

.pole { stroke: #33251f; stroke-width: 3.5; stroke-linecap: round }
.pennant { fill: var(--flag); stroke: #fff8ea; stroke-width: 1.5; stroke-linejoin: round }

.marker { --flag: #d8342b }
.stop-ring { fill: #fff8ea66; stroke: var(--flag); stroke-width: 3; stroke-dasharray: 8 6.66 }
.cairn { fill: #8f7d68 }

.depot { --flag: #1f9d78 }
.apron { fill: #2f5d54; stroke: #1e3f39; stroke-width: 2 }
.paint { fill: none; stroke: #bfe6d2; stroke-width: 2; stroke-dasharray: 9 6 }
.emblem, .depot text { fill: #e3f5ea }

.outpost { --flag: #2c58b8 }
.yard { fill: #fff8ea; stroke: #3b4f88; stroke-width: 7 }
.tower { fill: #2c3c6c }
.envelope { fill: #fff; stroke: #c5352b; stroke-width: 3; stroke-linejoin: round }
.outpost text { fill: #2c3c6c; font-size: 12px }

@media (max-width: 860px) {
  .margins text { font-size: calc(var(--span) * .025) }
}

@media (max-width: 520px) {
  .margins text {
    translate: 0 3px;
    stroke: #62291f;
    stroke-width: 5;
    paint-order: stroke;
    font-size: min(39px, var(--span) * .04);
    letter-spacing: -.1em;
  }
}
