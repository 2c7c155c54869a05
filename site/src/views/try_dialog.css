dialog { width: 27rem; }

/* The dashboard behind would give the answer away. */
dialog::backdrop { background: color-mix(in srgb, var(--paper) 70%, transparent); backdrop-filter: blur(28px); }

hgroup { text-align: center; }
hgroup p { margin: 0 0 0.3rem; color: var(--muted-foreground); }
h2 { margin: 0; font: 500 1.4rem/1.3 var(--font-heading); overflow-wrap: anywhere; }
dialog :global(.phone) { font-size: 1.1rem; }
