form { display: grid; grid-template-columns: repeat(auto-fit, minmax(min(24rem, 100%), 1fr)); gap: 2rem; align-items: start; max-width: none }
.preview { position: sticky; top: 5rem }
.choice .words { font-size: 1.05rem; line-height: 1.4 }
.choice .badge { flex: none; margin-inline-start: auto }
.verdict { padding: 1rem; border-radius: var(--radius); background: color-mix(in srgb, var(--warning) 12%, transparent); --gap: 0.5rem }
.verdict.passes { background: color-mix(in srgb, var(--success) 12%, transparent) }
