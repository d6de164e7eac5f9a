.bays { display: grid; grid-template-columns: repeat(5, minmax(0, 1fr)); gap: 5px; margin: 0; padding: 0; list-style: none }
.bays li { display: grid; gap: 3px; margin: 0 }
.bays label { gap: 0; color: var(--faded); font-size: 12px; text-align: center }
.bays select { width: 100%; min-width: 0; padding-inline: 8px 22px; background-position: right 4px center }

.plate { width: 34px; border-radius: 6px; background: var(--truck); color: #1d1720; line-height: 24px; text-align: center }
