.transport { display: flex; flex: 1; flex-wrap: wrap; align-items: center; gap: 0.25rem 0.75rem; }
input { flex: 1; width: 6rem; min-height: 0; }
.progress { min-width: 14rem; color: var(--muted-foreground); font-size: 0.9rem; font-variant-numeric: tabular-nums; }

@media (max-width: 560px) {
  .progress { order: 1; width: 100%; }
}
