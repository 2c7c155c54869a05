.stage { scroll-margin-top: 0.75rem; }
.nobody { margin: 0; padding: 0.75rem 1rem; border-bottom: 1px solid var(--border); }
