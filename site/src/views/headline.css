.headline { display: grid; align-content: start; gap: 0.4rem; min-height: 4rem; overflow-wrap: anywhere; }
h2 { margin: 0; font: 500 1.5rem/1.25 var(--font-heading); }
p { margin: 0; color: var(--muted-foreground); }

.answers { display: flex; flex-wrap: wrap; gap: 0.4rem; margin: 0; padding: 0; list-style: none; }
.answers li {
  display: flex;
  align-items: center;
  gap: 0.35rem;
  margin: 0;
  padding: 0.1rem 0.6rem;
  border-radius: 1rem;
  background: color-mix(in srgb, var(--right) 14%, var(--card));
  color: var(--right-text);
  font-size: 0.85rem;
  font-weight: 500;
}
.answers .supposed { outline: 1px dashed var(--warning); outline-offset: -1px; background: var(--warning-soft); color: var(--foreground); }

@media (max-width: 860px) {
  h2 { font-size: 1.25rem; }
}
