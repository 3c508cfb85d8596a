@import "stet/look";

@palette { color: #8f3553; gray: warm }

:root {
  --font-heading: "Iowan Old Style", "Palatino Linotype", Palatino, Georgia, "Liberation Serif", serif;
  --font-size: 0.9375rem;
  --radius: 0.7rem;
  --blush: light-dark(#f8eee7, #2b2220);
  --blush-line: light-dark(#e2cec2, #4d3c38);
}

h1, h2, h3, .eyebrow, dialog p { overflow-wrap: anywhere }
h1 { font-size: 2.1rem; font-weight: 500 }
h2 { font-family: var(--font-heading); font-size: 1.5rem; font-weight: 500 }
h3 { margin-block: 0; font-family: var(--font-heading); font-size: 1.3rem; font-weight: 500 }
main section { border-top: 1px solid var(--border) }

/* The frame */
.brand { font-family: var(--font-heading); font-size: 1.15rem; white-space: nowrap }
@media (40rem < width < 62rem) { .brand span { display: none } }  /* A tablet needs the room for its nav. */
svg.logo { width: 2.4rem; height: 1.3rem; flex: none }
.account { display: flex; text-decoration: none }
.counted { position: relative; display: flex }
[aria-current] > .counted { color: var(--primary-text) }
.to-do { position: absolute; top: -0.6rem; right: -0.55rem; min-width: 1rem; padding-inline: 0.25rem; border-radius: 1rem; background: var(--primary); color: var(--primary-foreground); font-size: 0.7rem; font-weight: 700; line-height: 1rem; text-align: center }
.staff-nav { display: flex; gap: 0.25rem }
.staff-nav a { padding: 0.35rem 0.9rem; border-radius: 2rem; color: var(--muted-foreground); text-decoration: none }
.staff-nav a[aria-current] { background: var(--selected); color: var(--primary-text); font-weight: 600 }

/* Text and forms */
.eyebrow { color: var(--muted-foreground); font-size: 0.75rem; font-weight: 600; letter-spacing: 0.09em; text-transform: uppercase }
main header > input[type=search] { flex: 0 1 18rem; width: 18rem }
@media (max-width: 40rem) { main header > input[type=search] { flex-grow: 1 } }
.tight { --gap: 0.35rem }
.tight input { width: 100% }
.quiet { align-self: end; justify-self: end; color: var(--muted-foreground) }
.withdrawn, .gift { overflow-wrap: anywhere }
.short-form { max-width: 28rem }

/* Swatches */
.dot { display: inline-block; flex: none; width: var(--dot, 1.75rem); height: var(--dot, 1.75rem); border-radius: 50%; box-shadow: inset 0 0 0 1px light-dark(#0002, #fff3) }
.range { --dot: 1.1rem; display: flex; flex-wrap: wrap; gap: 2px }
.named-dot { --dot: 1.25rem; display: flex; align-items: center; gap: 0.5rem }
.bottle-picture { display: grid; place-items: center; border-radius: var(--radius) }
.bottle-picture svg { width: auto; height: var(--bottle-height, 5.5rem); margin-block: 0.9rem }
.bottle-heading { display: grid; grid-template-columns: 5.5rem 1fr; align-items: start; gap: 1rem; overflow-wrap: anywhere }
.bottle-heading p { margin-block: 0.15rem 0 }

/* A bottle on one side, and what's happening to it on the other */
.swap-cards { display: grid; gap: 1rem; padding: 0; list-style: none }
.swap-cards:empty { display: none }
.swap-cards > li { display: grid; grid-template-columns: minmax(0, 2fr) minmax(0, 3fr); align-items: start; gap: 1rem 2rem }
.swap-cards .stack { --gap: 0.5rem }
.waiting { display: flex; flex-wrap: wrap; align-items: center; justify-content: end; gap: 0.5rem; padding: 0.7rem 1rem; border: 1px solid var(--border); border-radius: var(--radius) }
.waiting > div { display: grid; flex: 1 1 12rem; overflow-wrap: anywhere }
.waiting.with-offer > div { flex-basis: 100% }
.outcome { max-width: 50%; text-align: end }
@media (max-width: 46rem) { .swap-cards > li { grid-template-columns: minmax(0, 1fr) } }

/* Signing in */
.sign-in { width: 100%; max-width: 24rem; margin-inline: auto }
.signed-out { visibility: hidden }
.sign-in-again { width: 26rem; border: 0; background: none; box-shadow: none }
.sign-in-again[open] { display: grid; gap: 1rem }
.sign-in-again > .row { order: -1 }
.sign-in-again::backdrop { background: var(--background) }
fieldset[name=code] { display: contents }
