.panel { display: grid; grid-template-columns: minmax(0, 1fr); align-content: start; gap: 0.9rem; padding: 1rem; overflow-y: auto; }
header { display: grid; grid-template-columns: minmax(0, 1fr) auto; align-items: center; gap: 0.15rem 0.5rem; }
h2 { margin: 0; font: 700 1.35rem/1.4 var(--font-heading); }
p { grid-column: 1 / -1; margin: 0; color: var(--muted-foreground); font-size: 0.88rem; }

/* A wordy label or a deep address scrolls by itself, and leaves room for the figures. */
h2, p { max-height: var(--heading-height, min(3lh, 10dvh)); overflow-y: auto; overflow-wrap: anywhere; }
