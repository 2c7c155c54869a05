@import "stet/look";

@palette { color: #12806f; gray: warm; buttons: ink }

:root {
  --font-size: 14px;
  --font-heading: "Iowan Old Style", Charter, Georgia, "Liberation Serif", serif;
  --paper: light-dark(#f7f4ee, #161513);

  /* Each color has a version for marks, and one that can be read as text. */
  --right: light-dark(#1f9e89, #35b8a2);
  --right-text: light-dark(#0b6b5c, #63d6c2);
  --astray: light-dark(#f3a073, #c9744a);
  --astray-text: light-dark(#d9691f, #f3a073);
  --wrong: light-dark(#d2402a, #f2705a);
  --wrong-text: light-dark(#b5301c, #ff9482);
  --on-tone: light-dark(#fff, #161513);
}

[data-outcome="direct"], [data-status="direct"] { --tone: var(--right); --tone-text: var(--right-text); }
[data-outcome="roundabout"], [data-status="roundabout"] { --tone: light-dark(#5b8fdc, #6ea3f0); --tone-text: light-dark(#2d62b3, #93bcf7); }
[data-outcome="wrong"], [data-status="wrong"] { --tone: var(--wrong); --tone-text: var(--wrong-text); }
[data-outcome="abandoned"], [data-status="abandoned"] { --tone: light-dark(#9a9388, #8d877e); --tone-text: light-dark(#655f56, #b8b2a8); }

body { background: var(--paper); }

.app {
  display: grid;
  grid-template-columns: 13.5rem minmax(0, 1fr);
  align-items: start;
  gap: 1rem 1.25rem;
  max-width: 112rem;
  margin: 0 auto;
  padding: 0 1.25rem 2.5rem;
}
.round { grid-column: 1 / -1; display: grid; grid-template-columns: subgrid; align-items: start; row-gap: inherit; padding: 0; }
.app main { display: grid; grid-template-columns: minmax(0, 1fr); gap: 0.75rem; }

.masthead {
  grid-column: 1 / -1;
  display: flex;
  align-items: center;
  gap: 0.5rem 1rem;
  min-height: 3.3rem;
  border-bottom: 1px solid var(--border);
}
.masthead h1 { display: flex; align-items: center; gap: 0.5rem; margin: 0; font-size: 1.3rem; font-weight: 700; white-space: nowrap; }
.masthead h1 svg { color: var(--wrong); }
.masthead p { flex: 1; margin: 0; overflow: hidden; color: var(--muted-foreground); text-overflow: ellipsis; white-space: nowrap; }

.rail { display: grid; grid-template-columns: minmax(0, 1fr); gap: 1.4rem; padding-top: 0.4rem; }
.sheet { min-width: 0; border: 1px solid var(--border); border-radius: 12px; background: var(--card); }

.eyebrow { margin: 0; color: var(--muted-foreground); font: 600 0.72rem var(--font-sans); letter-spacing: 0.06em; text-transform: uppercase; }

.verdict {
  padding: 0.15rem 0.55rem;
  border-radius: 1rem;
  background: color-mix(in srgb, var(--tone) 14%, var(--card));
  color: var(--tone-text);
  font-size: 0.85rem;
  font-weight: 600;
}

.workbench {
  --inspector-width: clamp(18.5rem, 23vw, 28rem);
  display: grid;
  grid-template: minmax(36rem, auto) auto / minmax(0, 1fr) var(--inspector-width);
  gap: 0.75rem;
}
.workbench > .attempts { grid-column: 1; }

@media (min-width: 1271px) {
  .rail { position: sticky; top: 0; max-height: 100dvh; margin: 0 -2px; padding: 0.4rem 2px; overflow-y: auto; }
}

/* As the window narrows, the filters move above the tree, and then the inspector moves below it. */
@media (max-width: 1270px) {
  .app { grid-template-columns: minmax(0, 1fr); padding-inline: 0.75rem; }
  .rail { gap: 0.6rem; padding: 0; }
}

@media (max-width: 1010px) {
  .workbench { grid-template: none / minmax(0, 1fr); }

  /* A report takes the ranking out of the page. A window's height stays below the tree, so that the tree needn't move. */
  .app:has(.raised) { padding-bottom: 46dvh; }
  .workbench:has(.raised) { grid-template-rows: auto minmax(54dvh, auto); }
}

@media (max-width: 860px) {
  #compare span { display: none; }
}

@media (max-width: 560px) {
  .masthead { gap: 0.4rem; }
  .masthead p { font-size: 0.8rem; }
}

@media (prefers-reduced-motion: reduce) {
  * { transition: none !important; }
}

/* In high contrast, whatever is chosen has the theme's own colors for that, over any of the page's. */
@media (forced-colors: active) {
  :is([aria-pressed="true"], [aria-selected="true"], [aria-current], .hint) {
    forced-color-adjust: none;
    background: Highlight !important;
    color: HighlightText !important;
    outline-color: CanvasText;
  }
  :is([aria-pressed="true"], [aria-selected="true"], [aria-current], .hint) * { color: inherit !important; opacity: 1 !important; }

  /* A mark is nothing but its color, which the theme would take away. */
  .split-bar, .lures .bar, .meter, .swatch, .bar-key li::before, .clicks button::before { forced-color-adjust: none; }
  [aria-pressed="true"] .split-bar { border-radius: 2px; background: Canvas; }
  [aria-pressed="true"] .split-bar, .clicks [aria-current]::before { outline: 2px solid Canvas; }
}
