.ruling { margin: 0; padding-block: 2px; overflow-wrap: anywhere; }
.clicks { margin: 0; padding: 0; font-size: 0.9rem; list-style: none; overflow-wrap: anywhere; }
li { margin: 0; }
button { display: flex; align-items: center; justify-content: start; gap: 0.5rem; width: 100%; padding: 0.2rem 0.5rem; border-radius: 6px; font: inherit; text-align: start; }
button::before { flex: none; width: 8px; height: 8px; border-radius: 50%; background: var(--foreground); content: ""; }
[data-mark="onward"]::before { background: var(--right); }
[data-mark="astray"]::before { background: var(--astray); }
[data-mark="back"]::before { background: none; box-shadow: inset 0 0 0 1px var(--input); }
button:hover, button[aria-current] { background: var(--secondary); }
button:focus-visible { outline-offset: -2px; }
.later { color: var(--muted-foreground); }
b { margin-left: auto; color: var(--wrong-text); font-size: 0.8rem; white-space: nowrap; }

/* Each part scrolls by itself if it has to, so that a long one can't push the others out of view. */
.ruling, .seen, .clicks { overflow-y: auto; }

/* In a narrow window, the panel stays low so that the tree shows. It has room for the tallest header, the verdict and a click. */
@media (max-width: 1010px) {
  .panel.low {
    --heading-height: min(2lh, 10dvh);
    --tallest-header: calc(min(20dvh, 7rem) + 2.8px);  /* Two headings of that height, and the gap between them. */
    --verdict-row: 1.6rem;
    --click-row: 2.75rem;
    --row-gap: 0.3rem;
    --padding: 0.5rem;
    grid-template-rows: auto minmax(var(--verdict-row), auto) minmax(var(--click-row), auto);
    gap: var(--row-gap);
    max-height: calc(var(--tallest-header) + var(--verdict-row) + var(--click-row) + 2 * var(--row-gap) + 2 * var(--padding));
    padding-block: var(--padding);
  }
  .seen { display: none; }
}
