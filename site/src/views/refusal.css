.alert { display: flex; align-items: center; gap: 0.6rem; }
p { flex: 1; margin: 0; overflow-wrap: anywhere; }
button { flex: none; background: var(--card); }
