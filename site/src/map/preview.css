.arrow { fill: var(--truck); stroke: #26201f; stroke-width: 1.5; stroke-linejoin: round }

.stop { --tag: #fff; --tag-text: #2a2030 }
.stop > rect { fill: #ffffff26; stroke: #2a2030; stroke-width: 2.5; stroke-dasharray: 7 6 }
