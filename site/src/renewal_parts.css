.renewal { justify-self: start; font-size: 0.85rem; color: var(--primary-text); text-decoration: underline; white-space: nowrap }

.renewal-row { flex-wrap: wrap }
.renewal-row > div { display: grid; flex: 1 1 18rem; gap: 0.25rem }
.renewal-row p a { font-weight: 600 }
.renewal-row .words { font-size: 1.05rem; line-height: 1.45 }
