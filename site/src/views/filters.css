.choices h2 { display: flex; justify-content: space-between; margin-bottom: 0.4rem; padding: 0 0.65rem; }
.choices h2 small { font: inherit; font-weight: 400; }
.choices > div { display: grid; gap: 2px; }

.choice {
  display: grid;
  grid-template-columns: minmax(0, 1fr) auto;
  gap: 0.3rem 0.5rem;
  padding: 0.45rem 0.65rem 0.55rem;
  border-radius: 8px;
  text-align: start;
}
.choice:hover { background: var(--accent); }
.choice[aria-pressed="true"] { background: var(--card); box-shadow: 0 0 0 1.5px var(--foreground); font-weight: 600; }
.choice .name { overflow-wrap: anywhere; }
.rate { font-variant-numeric: tabular-nums; }

.outcomes { display: grid; grid-template-columns: repeat(4, minmax(0, 1fr)); gap: 0.6rem; }
.outcome {
  display: grid;
  grid-template-columns: auto minmax(0, 1fr);
  align-items: center;
  gap: 0 0.7rem;
  padding: 0.55rem 0.85rem;
  border: 1px solid var(--border);
  border-radius: 10px;
  background: var(--card);
  text-align: start;
}
.outcome:hover { border-color: var(--tone); }
.outcome[aria-pressed="true"] {
  border-color: var(--tone);
  background: color-mix(in srgb, var(--tone) 10%, var(--card));
  box-shadow: 0 0 0 1px var(--tone);
}
.has-choice .outcome[aria-pressed="false"] { background: none; }
.outcome .count { grid-row: span 2; color: var(--tone-text); font: 600 1.8rem/1 var(--font-sans); font-variant-numeric: tabular-nums; }
.outcome .name { font-weight: 600; }
.outcome small, .meaning { color: var(--muted-foreground); font-size: 0.8rem; font-weight: 400; }

@media (max-width: 1270px) {
  .choices > div { display: flex; gap: 4px; padding: 2px; overflow-x: auto; }
  .choice { flex: none; width: auto; min-width: 8.5rem; }
}

@media (max-width: 860px) {
  .outcomes { grid-template-columns: repeat(2, minmax(0, 1fr)); }
  .meaning { display: none; }
  .outcome .count { grid-row: auto; font-size: 1.4rem; }
  .outcome small { display: block; }
}
