.statement { display: flex; flex-direction: column; --gap: 0.75rem }
.channels { --gap: 0.375rem; margin-top: auto }
footer { padding-top: 0.75rem; border-top: 1px solid var(--border); --gap: 0.5rem }
mark { padding: 0.05em 0.2em; border-radius: 0.2em; color: inherit; background: var(--must-stay); box-decoration-break: clone }
mark :global(svg) { display: inline; width: 0.8em; height: 0.8em; margin-inline-end: 0.2em; vertical-align: baseline }
