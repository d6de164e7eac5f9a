.fuel { padding: 12px 14px; border-radius: 18px; background: #120f2299; box-shadow: 0 0 0 1px #ffffff1c }

ol { display: grid; gap: 6px; margin: 0; padding: 0; list-style: none }

.tank {
  display: grid;
  grid-template-columns: 24px 20px 1fr 20px 32px;
  align-items: center;
  gap: 6px;
  margin: 0;
  font-variant-numeric: tabular-nums;
}

.plate { border-radius: 6px; background: var(--truck); color: #1d1720; line-height: 24px; text-align: center }
.place, .change { color: var(--faded); font-size: 12px; white-space: nowrap }
.amount { text-align: right }
ins { color: var(--good); text-decoration: none }

.cans { display: flex; gap: 2px; min-width: 0 }
.cans em { color: var(--alarm); font-size: 13px }
.can { flex: 0 1 7px; height: 16px; background: var(--truck); clip-path: polygon(0 20%, 50% 0, 100% 0, 100% 100%, 0 100%) }

.split-bar { display: flex; overflow: hidden; height: 8px; margin: 12px 0 6px; border-radius: 4px }
.split-bar span { background: var(--truck, #ffffff24); transition: flex-grow 130ms linear }

.ledger { color: var(--faded); font-size: 14px; text-align: center }
.ledger b { color: #fff }
