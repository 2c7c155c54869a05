.success-rate { display: block; width: 100%; font-variant-numeric: tabular-nums; }
.success-rate b { margin-right: 0.2em; }
.outcome-bar { display: block; padding: 0.2rem 0; }
.points { font-weight: 600; font-variant-numeric: tabular-nums; }
.points .muted { font-weight: 400; }

.change { display: inline-flex; align-items: center; gap: 0.35rem; padding: 0.1rem 0.55rem; border-radius: 1rem; background: var(--accent); font-size: 0.85rem; font-weight: 500; white-space: nowrap; }
[data-change="better"] { background: color-mix(in srgb, var(--right) 16%, var(--card)); color: var(--right-text); font-weight: 700; }
[data-change="worse"] { background: color-mix(in srgb, var(--wrong) 14%, var(--card)); color: var(--wrong-text); font-weight: 700; }
