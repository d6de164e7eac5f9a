.help { width: min(680px, 100vw - 20px); max-width: none }

ul { display: grid; gap: 10px; padding: 0; list-style: none; color: var(--faded) }
li { margin: 0 }
b { color: var(--amber) }

.legend { margin-top: 16px; grid-template-columns: repeat(auto-fill, minmax(min(180px, 45%), 1fr)) }
.legend li { display: flex; align-items: center; gap: 10px; font-size: 13px; line-height: 1.3 }
.swatch { flex: none; width: 56px; border-radius: 9px }
.legend b { display: block; font-size: 15px; text-transform: capitalize }
