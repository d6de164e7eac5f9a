.daily { grid-column: 1 / -1; display: flex; align-items: center; gap: 10px; padding: 10px 14px; background: linear-gradient(90deg, #8a3f2e, #43264a); font-size: 16px }
.daily:hover { background: #8a3f2e }
.daily b { flex: none }
