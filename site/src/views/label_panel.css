.group { display: grid; grid-template-columns: minmax(0, 1fr); gap: 0.4rem; }
p { margin: 0; overflow-wrap: anywhere; }

.report { --tone: var(--right); margin: 0; padding: 0 0.7rem; border: 1px solid var(--border); border-radius: 8px; font-size: 0.9rem; }
.report.lure { --tone: var(--astray); }
.report[open] { padding-bottom: 0.7rem; background: var(--muted); }
.report > :not(summary) { margin: 0.65rem 0 0; }
.report > .story { margin-top: 0; }

summary { display: flex; flex-wrap: wrap; align-items: baseline; gap: 0.3rem 0.5rem; margin: 0; padding: 0.5rem 0 0.6rem; }
.name { flex: 1; font-size: 1rem; font-weight: 600; overflow-wrap: anywhere; }
.share { color: var(--muted-foreground); font-weight: 400; }
.meter { order: 1; width: 100%; height: 5px; border-radius: 2px; background: var(--accent); }
.meter span { display: block; height: 100%; border-radius: inherit; background: var(--tone); }

h4 { display: flex; align-items: center; gap: 0.35rem; margin: 0 0 0.15rem; font: 600 0.9rem var(--font-sans); }
h4 :global(svg) { width: 13px; height: 13px; }
.expected h4 { color: var(--wrong-text); }
.truth h4 { color: var(--right-text); }
.supposed h4 :global(svg) { color: var(--warning); }

.addresses { margin: 0; padding-left: 1.25rem; list-style: disc; overflow-wrap: anywhere; }
.addresses li { margin: 0.3rem 0 0; }
