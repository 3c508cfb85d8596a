.offer { display: grid; grid-template-columns: auto minmax(0, 1fr); gap: 0.75rem; margin-top: 0.5rem; padding: 0.6rem 0.75rem; border-radius: var(--radius); background: var(--blush); overflow-wrap: anywhere }
.offer p { margin-block: 0.15rem }
.score { display: flex; align-items: center; gap: 0.4rem }
.score:not(.muted) { color: var(--primary-text); font-weight: 600 }
