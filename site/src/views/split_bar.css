.split-bar { grid-column: 1 / -1; display: flex; gap: 2px; height: 5px; }
.split-bar span { flex-basis: 0; border-radius: 2px; background: var(--tone); transition: flex-grow 0.3s; }
