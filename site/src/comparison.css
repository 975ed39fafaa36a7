.comparison { --gap: 0.5rem }

/* A statement is one paragraph, so the part's count of changed paragraphs says nothing. */
.comparison :global(.words > :first-child:not(:last-child)) { display: none }

/* The customer has to be able to read what was dropped. */
.comparison :global(del) { text-decoration-thickness: 1px }

.legend { font-size: 0.85rem; --gap: 0.75rem }
del { color: var(--destructive) }
ins { color: var(--success) }
.concerns { display: grid; gap: 0.4rem; margin: 0; padding: 0; list-style: none }
.concerns li { display: flex; gap: 0.5rem; margin: 0; overflow-wrap: anywhere }
.concerns :global(svg) { flex: none; margin-top: 0.2em; color: var(--warning) }
