.task-table :global(table) { table-layout: fixed; }
.task-table :global(:is(th:nth-child(2), th:nth-child(3))) { width: 20%; }
.task-table :global(th:nth-child(4)) { width: 4.5rem; }
.task-table :global(th:nth-child(5)) { width: 10.5rem; }
.task-table :global(td) { overflow-wrap: anywhere; white-space: normal; }

.task-name { display: grid; justify-items: start; }
small { color: var(--muted-foreground); font-weight: 400; }
