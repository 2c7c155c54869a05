.tree { position: relative; isolation: isolate; font-size: 12.5px; line-height: 1; }
.tree > svg { position: absolute; inset: 0; width: 100%; height: 100%; }

path { fill: none; vector-effect: non-scaling-stroke; transition: stroke-width 0.35s, d 0.35s; }
.twig { stroke: var(--border); stroke-width: 1; }
path.astray { stroke: var(--astray); }
path.onward { stroke: var(--right); }

.node { position: absolute; width: max-content; height: 21px; translate: 0 -50%; }
.pill {
  display: flex;
  align-items: center;
  gap: 4px;
  width: 100%;
  height: 100%;
  min-height: 0;
  padding: 0 7px 0 10px;
  border: 1px solid color-mix(in srgb, var(--foreground) 24%, var(--card));
  border-radius: 4px;
  background: var(--card);
  font: inherit;
  text-align: start;
  transition: background-color 0.35s, color 0.35s;
}
.pill :global(svg) { flex: none; width: 11px; height: 11px; margin-left: -4px; }
.name { flex: 1; overflow: hidden; line-height: 19px; text-overflow: ellipsis; white-space: nowrap; }
.visitors { font-size: 11px; font-variant-numeric: tabular-nums; opacity: 0.75; }
.unvisited .pill { border-color: var(--border); color: var(--muted-foreground); }
.lure .pill { border-color: var(--wrong); background: color-mix(in srgb, var(--wrong) 9%, var(--card)); }
.answer .pill { border-color: var(--right-text); background: var(--right-text); color: var(--on-tone); }
.supposed .pill { border: 1px dashed var(--warning); background: var(--warning-soft); color: var(--foreground); }
button.pill:hover { border-color: var(--foreground); }
button.pill[aria-pressed="true"] { box-shadow: 0 0 0 1px var(--card), 0 0 0 3px var(--foreground); font-weight: 700; }
.node:has([aria-pressed="true"], :focus-visible) { z-index: 1; }

.wrong-turns {
  display: grid;
  place-items: center;
  min-width: 19px;
  height: 19px;
  padding: 0 4px;
  border-radius: 10px;
  background: var(--wrong);
  box-shadow: 0 0 0 1.5px var(--card);
  color: var(--on-tone);
  font-size: 11px;
  font-weight: 700;
}
.node .wrong-turns { position: absolute; top: 1px; right: calc(100% - 5px); pointer-events: none; }
.node:not(.lure) .wrong-turns { background: var(--card); box-shadow: inset 0 0 0 1px var(--wrong); color: var(--wrong-text); }

.endings { position: absolute; top: 2px; left: calc(100% + 3px); display: flex; pointer-events: none; }
.fork .endings { top: 100%; right: 4px; left: auto; }
.fork .endings span { height: 13px; background: none; font-weight: 500; }
.endings span {
  display: flex;
  align-items: center;
  gap: 1px;
  height: 17px;
  padding: 0 3px 0 2px;
  border-radius: 4px;
  background: var(--card);
  color: var(--tone-text);
  font-size: 11px;
  font-weight: 700;
}
.endings :global(svg) { width: 11px; height: 11px; color: var(--tone-text); stroke-width: 3; }

/* The dots need the room, and would be lost against the ribbons. */
.replaying .endings, .replaying .wrong-turns { visibility: hidden; }
.replaying g { opacity: 0.22; }
.replaying.one-dot g { opacity: 0.7; }
g { transition: opacity 0.35s; }

.legend {
  display: flex;
  flex-wrap: wrap;
  gap: 0.1rem 0.8rem;
  margin: 0;
  padding: 0;
  color: var(--muted-foreground);
  font-size: 0.82rem;
  list-style: none;
}
.legend li { display: flex; align-items: center; gap: 0.35rem; margin: 0; }
.legend :global(svg) { width: 12px; height: 12px; color: var(--tone-text); stroke-width: 3; }
.legend .wrong-turns { line-height: 1; }
.swatch { width: 1rem; height: 7px; }
.swatch.onward { background: var(--right); }
.swatch.astray { background: var(--astray); }
