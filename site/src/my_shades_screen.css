/* The tray keeps one height, so that a tap doesn't move the tiles under the next one. */
.tray { display: flex; align-items: center; height: 4.75rem; overflow-x: auto }
.worn { --dot: 2.5rem; display: flex; gap: 0.75rem; margin: 0; padding: 0; list-style: none; white-space: nowrap }
.worn li { display: flex; margin: 0; align-items: center; gap: 0.75rem; padding: 0.5rem 0.75rem 0.5rem 0.5rem; border-radius: 3rem; background: var(--blush) }
.worn small { display: block }

.product { display: grid; grid-template-columns: 11rem 1fr; gap: 0.5rem 1rem; padding-block: 0.5rem }
.product h3 { margin: 0; font-size: 1.15rem; overflow-wrap: anywhere }
.product .eyebrow { margin-block: 0.6rem 0.15rem }
.tiles { --dot: 3rem; display: grid; grid-template-columns: repeat(auto-fill, minmax(5.25rem, 1fr)); gap: 0.25rem }
.tile { position: relative; display: flex; flex-direction: column; align-items: center; justify-content: start; gap: 0.1rem; padding: 0.6rem 0.25rem; border-radius: var(--radius); font-size: 0.85rem; text-align: center; overflow-wrap: anywhere }
.tile:hover { background: var(--muted) }
.tile[aria-pressed=true] { background: var(--selected); font-weight: 600 }
.tick { position: absolute; top: 0.4rem; left: calc(50% + 0.6rem); display: flex; padding: 0.15rem; border-radius: 50%; background: var(--primary); color: var(--primary-foreground) }

@media (max-width: 40rem) {
  .product { grid-template-columns: 1fr }
  .tiles { grid-template-columns: repeat(auto-fill, minmax(4.5rem, 1fr)) }
}
