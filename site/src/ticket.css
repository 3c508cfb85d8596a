.ticket { display: grid; grid-template-columns: auto 1fr; align-items: center; gap: 1rem 1.25rem; padding: 1.1rem 1.25rem; border-radius: var(--radius); background: var(--blush) }
.stub { display: grid; align-content: center; align-self: stretch; padding-inline-end: 1.25rem; border-inline-end: 2px dashed var(--blush-line) }
.code { color: var(--primary-text); font-family: ui-monospace, "Liberation Mono", monospace; font-size: 2rem; letter-spacing: 0.05em; line-height: 1.2; white-space: nowrap }
.steps { display: grid; grid-template-columns: repeat(3, 1fr); gap: 0.25rem; margin: 0; padding: 0; color: var(--muted-foreground); font-size: 0.8rem; list-style: none }
.steps li { margin: 0; padding-top: 0.25rem; border-top: 4px solid var(--blush-line) }
.steps .done { border-color: var(--primary); color: var(--foreground) }
.trade { padding: 1.1rem 1.25rem; border-radius: var(--radius); background: var(--blush); overflow-wrap: anywhere }
.halves { display: grid; grid-template-columns: repeat(auto-fit, minmax(min(12rem, 100%), 1fr)); gap: 1rem 1.25rem; padding-bottom: 0.75rem; border-bottom: 2px dashed var(--blush-line) }
.half { display: grid; align-content: space-between; gap: 0.5rem }
.half p { margin: 0 }
.half-code { display: grid }

@media (max-width: 62rem) {
  .ticket { grid-template-columns: 1fr }
  .stub { padding: 0 0 0.75rem; border-inline-end: 0; border-bottom: 2px dashed var(--blush-line); text-align: center }
}
