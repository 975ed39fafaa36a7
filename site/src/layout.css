nav .badge { color: var(--background); background: var(--destructive); border-radius: 1rem }
.own-name { max-width: 10rem; overflow: hidden; text-overflow: ellipsis }

/* A tablet has the links in the top bar, but little room for them. */
@media (width < 72rem) {
  .own-name { display: none }
}
@media (48rem <= width < 60rem) {
  nav :global(svg) { display: none }
  header { padding-inline: 1rem; column-gap: 0.5rem }
}
