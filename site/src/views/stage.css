.stage { scroll-margin-top: 0.75rem; }
.toolbar {
  position: sticky;
  top: 0;
  z-index: 2;
  display: flex;
  align-items: center;
  justify-content: space-between;
  gap: 0.5rem 1rem;
  min-height: 3.2rem;
  padding: 0.4rem 1rem;
  border-bottom: 1px solid var(--border);
  border-radius: 12px 12px 0 0;
  outline: none;
  background: var(--card);
}
.nobody { margin: 0; }
.caption { margin: 0; padding: 0 1rem 0.6rem; color: var(--muted-foreground); font-size: 0.82rem; }
