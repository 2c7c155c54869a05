.what-ifs { display: grid; gap: 0.3rem; outline: none; }
.what-ifs:empty { position: absolute; }
.what-if { display: flex; align-items: center; gap: 0.6rem; padding: 0.35rem 0.4rem 0.35rem 0.85rem; border: 1px dashed var(--warning); border-radius: 10px; background: var(--warning-soft); }
.what-if :global(svg) { flex: none; color: var(--warning); }
p { flex: 1; margin: 0; overflow-wrap: anywhere; }
button { background: var(--card); }
