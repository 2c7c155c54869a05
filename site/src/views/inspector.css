/* The tree sets the height, and the panel scrolls within it. */
.inspector { display: grid; grid-template: minmax(0, 1fr) / minmax(0, 1fr); min-height: 36rem; outline: none; contain: size; }

/* With no room beside the tree, what was just clicked on rises from the bottom of the window. */
@media (max-width: 1010px) {
  .inspector { min-height: 0; contain: none; }
  .inspector.raised {
    position: fixed;
    inset: auto 0 0 auto;
    z-index: 5;
    width: min(100%, 28rem);
    max-height: 45dvh;
    border-radius: 14px 14px 0 0;
    box-shadow: 0 -6px 30px rgb(0 0 0 / 0.22);
  }

  /* A replay needs the tree in view, so its panel stays low. */
  .inspector.raised:has(:global(.clicks)) { max-height: 10rem; }
}
