.task-table :global(table) { table-layout: fixed; }
.task-table :global(:is(th:nth-child(2), th:nth-child(3))) { width: 20%; }
.task-table :global(th:nth-child(4)) { width: 4.5rem; }
.task-table :global(th:nth-child(5)) { width: 10.5rem; }
.task-table :global(td) { overflow-wrap: anywhere; white-space: normal; }

.task-name { display: grid; justify-items: start; }
small { color: var(--muted-foreground); font-weight: 400; }
button { width: auto; font-weight: 600; text-align: start; text-decoration: underline; text-decoration-color: var(--input); text-underline-offset: 3px; white-space: normal; }
button:hover { text-decoration-color: currentColor; }
button[aria-pressed="true"]::before { content: "▸ " / ""; }
.task-table :global(tr:has([aria-pressed="true"])) { --row-background: var(--accent); }
