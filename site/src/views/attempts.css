.attempts { --background: var(--card); display: grid; grid-template-columns: minmax(0, 1fr); gap: 0.75rem; padding: 1rem; }
header { display: flex; flex-wrap: wrap; align-items: center; justify-content: space-between; gap: 0.5rem; }
h2 { margin: 0; font: 700 1.35rem/1.3 var(--font-heading); }

/* The columns share the card's width whatever is in them, and Path has the two fifths that the others leave. */
.attempts :global(table) { table-layout: fixed; }
.attempts :global(th:nth-child(1)) { width: 17%; }
.attempts :global(th:nth-child(2)) { width: 13%; }
.attempts :global(th:nth-child(3)) { width: 15%; }
.attempts :global(th:nth-child(4)) { width: 14.5%; }
.attempts :global(:is(th, th button)) { height: auto; white-space: normal; text-align: start; }
.attempts :global(td) { overflow-wrap: anywhere; white-space: normal; }

/* In a narrower window, the rows are cards. */
@media (width > 48rem) {
  .attempts :global(:is(th, td)) { padding-inline: 0.25rem; }
  .attempts :global(th button) { margin-inline: -0.25rem; padding-inline: 0.25rem; }
  .verdict { padding-inline: 0.35rem; font-size: 0.8rem; white-space: nowrap; }
}

.volunteer { display: grid; grid-template-columns: auto 1fr; align-items: center; gap: 0 0.35rem; text-align: start; white-space: normal; }
.volunteer :global(svg) { grid-row: span 2; width: 18px; height: 18px; margin-left: 1px; color: var(--muted-foreground); stroke-width: 1.5; }
.volunteer:hover :global(svg) { color: var(--foreground); }
.volunteer:hover b { text-decoration: underline; }
.volunteer small { color: var(--muted-foreground); }

.trail { position: relative; display: flex; flex-wrap: wrap; align-items: center; gap: 3px; font-size: 0.82rem; }
[data-mark] { padding: 0.1rem 0.4rem; border-radius: 4px; }
[data-mark="onward"] { background: color-mix(in srgb, var(--right) 18%, var(--card)); }
[data-mark="astray"] { background: color-mix(in srgb, var(--astray) 32%, var(--card)); }
[data-mark].first { background: var(--wrong); color: var(--on-tone); font-weight: 600; }

/* The line is thin and fainter than the words, so that they can still be read. */
.struck { text-decoration: line-through 1px color-mix(in srgb, currentColor 65%, transparent); }
.back { display: flex; color: var(--muted-foreground); }
.back :global(svg) { width: 12px; height: 12px; }
