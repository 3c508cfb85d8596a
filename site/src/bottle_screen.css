.back { display: flex; align-items: center; gap: 0.35rem; width: fit-content; text-decoration: none }
.bottle { --bottle-height: 20rem; display: grid; grid-template-columns: minmax(0, 2fr) minmax(0, 3fr); align-items: start; gap: 1.25rem 2.5rem; overflow-wrap: anywhere }
.bottle > :global(.bottle-picture) { padding-block: 3rem }

.evidence { padding: 1.25rem; border-radius: var(--radius); background: var(--blush) }
.evidence ul { display: grid; gap: 0.75rem; padding: 0; list-style: none }
.evidence li { display: grid; grid-template-columns: auto 1fr; align-items: center; gap: 0.9rem }
.evidence li p { margin: 0 }
.headline { font-family: var(--font-heading); font-size: 1.25rem }
.headline b { color: var(--primary-text); font-size: 2.25rem; line-height: 1 }
.pair { --dot: 2.25rem; display: flex }
.pair :global(.dot + .dot) { margin-inline-start: -0.6rem }
.bar { height: 0.35rem; margin-top: 0.3rem; border-radius: 1rem; background: var(--blush-line) }
.bar div { height: 100%; border-radius: inherit; background: var(--primary) }

@media (max-width: 46rem) {
  .bottle { --bottle-height: 8rem; grid-template-columns: minmax(0, 1fr) }
  .bottle > :global(.bottle-picture) { padding-block: 0 }
}
