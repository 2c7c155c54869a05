.inspector { display: grid; grid-template: minmax(0, 1fr) / minmax(0, 1fr); outline: none; }

/* The panel keeps to the window, and scrolls within itself. Its column runs on beside the table, or the end of the tree would push its title out of view. */
@media (width > 1010px) {
  .inspector { position: sticky; top: 0.75rem; grid-area: 1 / 2 / span 2; max-height: calc(100dvh - 3.25rem); contain: size; }
  .inspector.lifted { position: fixed; right: 0.75rem; z-index: 5; width: var(--inspector-width); height: 100%; }
}

/* With no room beside the tree, what was just clicked on rises from the bottom of the window. */
@media (max-width: 1010px) {
  .inspector.raised {
    position: fixed;
    inset: auto 0 0 auto;
    z-index: 5;
    width: min(100%, 28rem);
    border-radius: 14px 14px 0 0;
    box-shadow: 0 -6px 30px rgb(0 0 0 / 0.22);
  }
  .inspector.lifted { inset: 0 0 auto auto; border-radius: 0 0 14px 14px; }
  .inspector.reporting { max-height: 45dvh; }
}
