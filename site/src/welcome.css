.welcome {
  display: grid;
  grid-template-columns: repeat(auto-fit, minmax(min(20rem, 100%), 1fr));
  gap: 2rem 3rem;
  place-content: center;
  align-items: center;
  max-width: 64rem;
  min-height: 100dvh;
  margin-inline: auto;
  padding: 2rem 1.25rem;
  --sign-size: 3.25rem;
}

h1 { font-size: clamp(2rem, 5vw, 3rem); line-height: 1.1 }
p { color: var(--muted-foreground); font-size: 1.125rem }

.sketch { display: flex; gap: 3px; height: clamp(4rem, 14vh, 8rem); border-bottom: 0.5rem solid var(--asphalt) }
.sketch > span { flex: 1; border-radius: 3px 3px 0 0 }
.bar { align-self: end; background: var(--cars) }
