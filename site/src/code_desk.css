.desk { display: grid; grid-template-columns: 15rem minmax(0, 1fr); align-items: center; gap: 1rem 2rem; padding: 1.5rem; border-radius: var(--radius); background: var(--blush) }
form { align-self: start; gap: 0.75rem }
input { height: 3.25rem; font-family: ui-monospace, "Liberation Mono", monospace; font-size: 1.75rem; letter-spacing: 0.08em; text-transform: uppercase }
.step { flex: 1 1 14rem }
.trade-mark { margin-block: 0.25rem; font-weight: 400; color: var(--muted-foreground); font-size: 0.875rem }
.tag { color: var(--primary-text); font-weight: 600 }

@media (max-width: 46rem) {
  .desk { grid-template-columns: minmax(0, 1fr); padding: 1rem }
}
