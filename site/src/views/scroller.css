.frame { --button-size: 28px; position: relative; }
.frame, .scroller { outline: none; }

/* The margins are 0 while the tree fits. Once it doesn't, they keep the buttons off the labels. */
.scroller {
  --excess: calc(var(--tree-width) + 0.75rem - 100%);
  margin-inline: clamp(0px, 100 * var(--excess), var(--button-size));
  padding-left: 0.75rem;
  overflow-x: auto;
}

.edge { position: absolute; inset-block: 0; z-index: 1; width: var(--button-size); pointer-events: none; }
.left { left: 0; box-shadow: 6px 0 6px -4px rgb(0 0 0 / 0.2); }
.right { right: 0; box-shadow: -6px 0 6px -4px rgb(0 0 0 / 0.2); }

/* The middle of the window is clear of a report, whether that's at its top or its foot. */
button {
  position: sticky;
  top: calc(50dvh - var(--button-size) / 2);
  display: flex;
  width: 100%;
  height: var(--button-size);
  min-height: 0;
  padding: 0;
  pointer-events: auto;
}
