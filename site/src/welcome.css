.welcome {
  display: grid;
  grid-template-columns: repeat(auto-fit, minmax(min(20rem, 100%), 1fr));
  align-items: center;
  align-content: center;
  gap: 2.5rem;
  max-width: 64rem;
  min-height: 100dvh;
  margin-inline: auto;
  padding: 2rem 1.25rem;
}
h1 { font-size: clamp(2rem, 5vw, 3.25rem); line-height: 1.08 }
ol { display: grid; gap: 0.75rem; padding-inline-start: 1.25rem; color: var(--muted-foreground) }
b { color: var(--foreground) }
.lineup { --bottle-height: 5rem; display: grid; grid-template-columns: repeat(5, 1fr); gap: 0.5rem }
