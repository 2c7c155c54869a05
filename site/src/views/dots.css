.dots { position: absolute; inset: 0; width: 100%; height: 100%; overflow: visible; pointer-events: none; }

/* A crowd passes under the labels, but one person's dot is never hidden. */
.one-dot { z-index: 2; }

/* A dot is a ring while its person is looking, and fills with their outcome's color at the end. */
circle { fill: var(--tone); stroke: var(--card); stroke-width: 0.5; }
[data-status="on-path"], [data-status="astray"] { fill: var(--card); stroke-width: 1.6; }
[data-status="on-path"] { stroke: var(--right-text); }
[data-status="astray"] { stroke: var(--astray-text); }
.one-dot circle { stroke-width: 3; }
