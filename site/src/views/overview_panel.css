.expected, .dead-ends { display: grid; gap: 0.4rem; padding-top: 1rem; border-top: 1px solid var(--border); font-size: 0.9rem; }
.dead-ends { outline: none; scroll-margin-block: 1rem; }
.jump { display: flex; align-items: center; gap: 0.15rem; font-size: 0.85rem; white-space: nowrap; }
.jump :global(svg) { width: 13px; height: 13px; }
