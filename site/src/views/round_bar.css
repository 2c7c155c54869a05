.round-bar { grid-column: 1 / -1; display: flex; flex-wrap: wrap; align-items: center; justify-content: space-between; gap: 0.4rem 1rem; margin-top: -0.5rem; }
.round-bar :global([role="tablist"]) { margin: 0; }
.round-bar :global([role="tab"]) { font-size: 1rem; }
.round-bar :global([role="tab"][aria-selected="true"]) { font-weight: 700; }
.changes { display: flex; flex-wrap: wrap; }
