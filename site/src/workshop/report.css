/* It's dressed as the radio is. */
.scout {
  display: grid;
  gap: 10px;
  padding: 12px 12px 16px;
  border-radius: 18px;
  background: linear-gradient(#5b6444, #414932);
  box-shadow: inset 0 2px #ffffff30, inset 0 -4px #0004, 0 14px 36px #0007;
}

.readout {
  min-height: 100px;
  padding: 10px 12px;
  border-radius: 9px;
  background: repeating-linear-gradient(#1b150b 0 2px, #20190d 2px 4px);
  box-shadow: inset 0 2px 8px #000, 0 1px #ffffff30;
  color: var(--amber);
  font: 13px/1.35 var(--font-radio);
}

.readout p:first-child { margin-bottom: 3px; font-size: 16px; font-weight: 700 }
.faulty p:first-child { color: var(--alarm) }

.offers { display: flex; flex-wrap: wrap; align-items: center; gap: 0 8px; min-height: 40px }
.offers > :global(:is(a, button)) { flex: 1; height: 40px }
.offers :global(.copy) { background: #f1e4c6; color: #2a2418 }
.offers small { flex: 1; color: #ece6cf; text-align: center }
