/* What gets the focus is scrolled clear of the footer. try_dialog.stet leaves room for that and the padding, in room_below_first_button. */
dialog { width: 27rem; padding: 1.5rem; scroll-padding-block: 0.5rem 5.25rem; }

/* The dashboard behind would give the answer away. */
dialog::backdrop { background: color-mix(in srgb, var(--paper) 70%, transparent); backdrop-filter: blur(28px); }

hgroup { text-align: center; }
hgroup p { margin: 0 0 0.3rem; color: var(--muted-foreground); }
h2 { margin: 0; font: 500 1.4rem/1.3 var(--font-heading); overflow-wrap: anywhere; }

/* The phone is as tall as its screen, and the dialog scrolls it behind the footer. */
dialog :global(.phone) { flex: none; font-size: 1.1rem; }
footer { position: sticky; bottom: -1.5rem; margin: -0.6rem -1.5rem; padding: 0.6rem 1.5rem; background: var(--card); }
.more-below {
  position: absolute;
  inset: auto 0 100%;
  display: flex;
  align-items: center;
  justify-content: center;
  gap: 0.3rem;
  margin: 0;
  padding-top: 0.3rem;
  border-top: 1px solid var(--border);
  background: inherit;
  box-shadow: 0 -6px 8px -4px rgb(0 0 0 / 0.2);
  font-weight: 600;
}
