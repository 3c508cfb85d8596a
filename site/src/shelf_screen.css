.shades-prompt { display: flex; flex-wrap: wrap; align-items: center; justify-content: space-between; gap: 1rem; padding: 1.5rem; border-radius: var(--radius); background: var(--blush) }
.my-range { display: flex; align-items: center; gap: 0.5rem; font-size: 0.875rem }

.cards { --bottle-height: 8.5rem; display: grid; grid-template-columns: repeat(auto-fill, minmax(12rem, 1fr)); gap: 1.75rem 1.25rem; padding: 0; list-style: none }
.cards:empty { display: none }
.others .cards { --bottle-height: 5.5rem }
.cards a { display: grid; grid-template-columns: minmax(0, 1fr); gap: 0.15rem; color: inherit; text-decoration: none; overflow-wrap: anywhere }
.cards a:hover h3 { color: var(--primary-text); text-decoration: underline }
.cards h3 { margin-top: 0.5rem }
.cards p { margin: 0 }
.score { display: flex; align-items: center; gap: 0.4rem; color: var(--primary-text); font-weight: 600 }
.product, .note, .listed { font-size: 0.875rem }
.badges { display: flex; flex-wrap: wrap; gap: 0.25rem; margin-top: 0.15rem }
.more { justify-self: center; align-self: center }

@media (max-width: 40rem) {
  .cards { --bottle-height: 6.5rem; grid-template-columns: repeat(2, minmax(0, 1fr)); gap: 1.25rem 0.75rem }
}
