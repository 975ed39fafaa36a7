.welcome {
  display: grid;
  grid-template-columns: repeat(auto-fit, minmax(min(22rem, 100%), 1fr));
  gap: 2rem 4rem;
  align-content: center;
  align-items: center;
  max-width: 64rem;
  min-height: 100dvh;
  margin-inline: auto;
  padding: 2rem 1.25rem;
}
.pitch { --gap: 1.25rem }
.pitch > .muted { font-size: 1.1rem }
.headline { font: 2.75rem/1.1 var(--font-heading); letter-spacing: -0.02em }
figcaption { flex-wrap: nowrap }
del { background: var(--must-stay); text-decoration-color: var(--destructive) }
