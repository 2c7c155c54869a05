.panel { display: grid; grid-template-columns: minmax(0, 1fr); align-content: start; gap: 0.9rem; padding: 1rem; overflow-y: auto; }
header { display: grid; grid-template-columns: minmax(0, 1fr) auto; align-items: center; gap: 0.15rem 0.5rem; }
h2 { margin: 0; font: 700 1.35rem/1.3 var(--font-heading); overflow-wrap: anywhere; }
p { grid-column: 1 / -1; margin: 0; color: var(--muted-foreground); font-size: 0.88rem; }
