.goals { display: flex; flex-direction: column; gap: 2px 14px; margin: 0; padding: 0; list-style: none }
li { display: flex; align-items: center; gap: 7px; margin: 0; font-weight: 600 }
.done { color: var(--good) }
