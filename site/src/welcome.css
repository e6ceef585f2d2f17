.welcome {
  display: grid;
  grid-template-columns: repeat(auto-fit, minmax(min(20rem, 100%), 1fr));
  place-content: center;
  align-items: center;
  gap: 2rem 4rem;
  max-width: 60rem;
  min-height: 100dvh;
  margin-inline: auto;
  padding: 1.5rem;
}
.road { --picture-height: clamp(6rem, 14vw, 11rem); display: flex; border-bottom: 4px dashed var(--border) }
h1 { font-size: clamp(1.75rem, 4vw, 2.375rem) }
p { color: var(--muted-foreground); font-size: 1.125rem }
