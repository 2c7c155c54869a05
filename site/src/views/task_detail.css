.task-detail { --background: var(--card); display: grid; grid-template-columns: minmax(0, 1fr); gap: 0.75rem; padding: 1rem; outline: none; }
header { display: grid; grid-template-columns: minmax(0, 1fr) auto; align-items: center; gap: 0.5rem; }
h3 { margin: 0; font: 700 1.2rem/1.3 var(--font-heading); }
p { margin: 0; color: var(--muted-foreground); }

.destinations { display: grid; gap: 0.2rem; }
ul { margin: 0; padding: 0; list-style: none; }
li { display: flex; align-items: center; gap: 0.35rem; margin: 0; color: var(--right-text); font-weight: 500; }
li :global(svg) { flex: none; }

.turns :global(table) { table-layout: fixed; }
.turns :global(th:not(:first-child)) { width: 5.25rem; }
.turns :global(td) { overflow-wrap: anywhere; white-space: normal; }
.turns button { min-width: 2.25rem; font-weight: 700; text-decoration: underline; }
.muted, .right-path { font-size: 0.85rem; }
.right-path { color: var(--right-text); }
