p { margin: 0; }
.line { display: flex; align-items: center; gap: 0.5rem; }
.place { display: flex; flex: 1; justify-content: space-between; gap: 0.5rem; padding: 0.15rem 0; font: inherit; text-align: start; }
.place span { overflow-wrap: anywhere; }
.place:hover span { text-decoration: underline; }
.what-if { flex: none; min-height: 1.6rem; padding: 0 0.45rem; font-size: 0.8rem; }
.more { justify-self: start; font-size: 0.85rem; }
