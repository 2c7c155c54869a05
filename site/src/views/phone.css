.phone {
  display: grid;
  grid-template: auto 1fr auto / minmax(0, 1fr);
  width: min(100%, 17em);
  min-height: 19em;
  margin-inline: auto;
  overflow: hidden;
  border: 5px solid light-dark(#2a2723, #57534c);
  border-radius: 1.6em;
  outline: none;
  background: var(--card);
}
button { font-size: inherit; }
.bar { display: grid; grid-template-columns: 2.6em minmax(0, 1fr) 2.6em; align-items: center; min-height: 2.8em; border-bottom: 1px solid var(--border); background: var(--secondary); }
.bar button { display: grid; place-items: center; height: 100%; border-radius: 0; }
.bar b { grid-column: 2; text-align: center; overflow-wrap: anywhere; }
.screen { display: flex; flex-direction: column; }
.option { display: flex; align-items: center; justify-content: space-between; padding: 0.5em 0.8em; border-bottom: 1px solid var(--border); border-radius: 0; text-align: start; overflow-wrap: anywhere; }
.option :global(svg) { color: var(--muted-foreground); }
.plain:hover { background: var(--accent); }
.plain:focus-visible { outline-offset: -3px; }
.choose { margin: auto; }
.give-up { padding: 0.55em; border-radius: 0; color: var(--muted-foreground); text-align: center; }
button.hint { background: light-dark(#ffe89a, #5c4a12); color: var(--foreground); }
