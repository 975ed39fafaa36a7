h3 { font-size: 1.15rem; font-weight: 600; overflow-wrap: anywhere }
h4 { font: 600 0.75rem var(--font-sans); letter-spacing: 0.06em; text-transform: uppercase; color: var(--muted-foreground) }
.sides { display: grid; grid-template-columns: repeat(auto-fit, minmax(min(20rem, 100%), 1fr)); gap: 1.25rem 2.5rem }
.sides > div { display: grid; gap: 0.5rem; align-content: start }
.quotation { font-size: 1.4rem; line-height: 1.45 }
footer { padding-top: 1rem; border-top: 1px solid var(--border) }

.use-row { flex-wrap: wrap }
.use-row > div { display: grid; flex: 1 1 18rem; gap: 0.25rem }
.use-row a { font-weight: 600; overflow-wrap: anywhere }
.use-row .words { font-size: 1.05rem; line-height: 1.45 }
