.lures { display: grid; gap: 2px; margin: 0 -0.5rem; padding: 0; list-style: none; }
li { margin: 0; }
.lures button {
  display: grid;
  grid-template-columns: minmax(0, auto) minmax(5.5rem, 1fr) auto;
  grid-template-areas: "name context count" "bar bar bar";
  align-items: baseline;
  gap: 0.25rem 0.5rem;
  width: 100%;
  padding: 0.4rem 0.5rem 0.5rem;
  border-radius: 8px;
  text-align: start;
}
.lures button:hover { background: var(--secondary); }
.name { grid-area: name; font-weight: 600; overflow-wrap: anywhere; }
small { grid-area: context; color: var(--muted-foreground); overflow-wrap: anywhere; }
.count { grid-area: count; color: var(--wrong-text); font-weight: 700; }
.bar { grid-area: bar; min-width: 3px; height: 5px; border-radius: 2px; background: var(--wrong); transition: width 0.3s; }
