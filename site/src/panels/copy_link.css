.by-hand { flex-basis: 100%; margin-top: 6px; color: var(--faded); font-size: 13px }
textarea { min-height: 0; font: 13px/1.35 var(--font-radio); word-break: break-all }
