.comparison { overflow-wrap: anywhere; }
.comparison, hgroup, .left-out, .kinds { grid-column: 1 / -1; }
h2 { margin: 0; font: 500 1.5rem/1.25 var(--font-heading); }
h3 { margin: 0; font: 700 1.2rem/1.3 var(--font-heading); }
hgroup, p, dl, dd, ul, li { margin: 0; }
ul { padding: 0; list-style: none; }
p, dt { color: var(--muted-foreground); }

.left-out { display: flex; align-items: center; gap: 0.6rem; padding: 0.5rem 0.85rem; border: 1px dashed var(--warning); border-radius: 10px; background: var(--warning-soft); color: var(--foreground); }
.left-out :global(svg) { flex: none; color: var(--warning); }

.kinds { display: flex; flex-wrap: wrap; align-items: center; gap: 0.4rem; }
.kinds button { width: auto; max-width: 100%; padding: 0.3rem 0.75rem; border: 1px solid var(--border); border-radius: 1rem; text-align: start; white-space: normal; }
.kinds button:hover { background: var(--accent); }
.kinds [aria-pressed="true"] { border-color: var(--foreground); background: var(--card); box-shadow: 0 0 0 0.5px var(--foreground); font-weight: 600; }

.findings, .notes { display: grid; grid-template-columns: minmax(0, 1fr); align-content: start; gap: 0.75rem; }
section { --background: var(--card); display: grid; grid-template-columns: minmax(0, 1fr); align-content: start; gap: 0.6rem; padding: 1rem; }
header { display: flex; flex-wrap: wrap; align-items: center; justify-content: space-between; gap: 0.3rem 1rem; }

.overall dl { display: grid; grid-template-columns: repeat(2, minmax(0, 18rem)) auto; gap: 1.25rem; }
.overall dd :global(:is(b, .points)) { font-size: 1.6rem; }
.overall dd :global(.muted) { display: inline-block; }

.bar-key { display: flex; flex-wrap: wrap; gap: 0.2rem 0.8rem; color: var(--muted-foreground); font-size: 0.82rem; }
.bar-key li::before { content: ""; display: inline-block; width: 0.9rem; height: 5px; margin-right: 0.3rem; border-radius: 2px; background: var(--tone); vertical-align: middle; }

.unpaired ul { display: grid; gap: 0.5rem; }
.unpaired li { display: grid; grid-template-columns: repeat(2, minmax(0, 15rem)); align-items: center; gap: 1rem; }

.meanings dl { display: grid; grid-template-columns: minmax(0, 1fr); gap: 0.25rem; }
.meanings dt { color: inherit; }
.meanings dd:not(:last-child) { margin-bottom: 0.5rem; }

/* A task's details stay beside whichever rows are showing, and scroll within themselves. */
@media (width > 1270px) {
  main.comparison { grid-template-columns: minmax(0, 1fr) clamp(25rem, 28vw, 32rem); }
  .notes { position: sticky; top: 0.75rem; align-self: start; max-height: calc(100dvh - 1.5rem); overflow-y: auto; }
}
