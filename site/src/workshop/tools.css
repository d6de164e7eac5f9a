.tool { display: grid; justify-items: center; gap: 2px; height: auto; padding: 4px 2px 2px; border: 0; border-radius: 9px; background: #ffffff0d; font-size: 12px }
.tool:hover { background: #ffffff20 }
.tool[aria-pressed=true] { background: #ffc45c26; color: var(--amber); box-shadow: inset 0 0 0 2px var(--amber) }

.palette { display: grid; grid-template-columns: repeat(6, minmax(0, 1fr)); gap: 4px; text-transform: capitalize }
.palette .tool { text-transform: inherit }
.swatch { width: 100%; max-width: 44px; height: auto; border-radius: 6px }

.bays { display: grid; grid-template-columns: repeat(5, minmax(0, 1fr)); gap: 5px; margin: 0; padding: 0; list-style: none }
.bays li { display: grid; gap: 3px; margin: 0 }
.bays label { gap: 0; color: var(--faded); font-size: 12px; text-align: center }
.bays select { width: 100%; min-width: 0; padding-inline: 8px 24px }

.plate { width: 34px; border-radius: 6px; background: var(--truck); color: #1d1720; line-height: 24px; text-align: center }
