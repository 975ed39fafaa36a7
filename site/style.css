@import "stet/look";

@palette { color: #43418f; gray: warm }

:root {
  --font-size: 15px;
  --font-heading: "Iowan Old Style", Charter, "Bitstream Charter", Georgia, serif;
}

h1 { font-size: 1.9rem; font-weight: 500 }
h2 { font-size: 1.3rem; font-weight: 500 }

.brand { display: flex; align-items: center; gap: 0.5rem; font: 600 1.25rem var(--font-heading); color: var(--primary-text); text-decoration: none }

/* Whatever a customer said, or is quoted as saying. */
.words { margin: 0; padding: 0; border: 0; font: 1.15rem/1.6 var(--font-heading); color: var(--foreground); overflow-wrap: anywhere }

.sign-in { width: 100%; max-width: 24rem; margin-inline: auto }
.signed-out { visibility: hidden }
.sign-in-again { width: 26rem; border: 0; background: none; box-shadow: none }
.sign-in-again[open] { display: grid; gap: 1rem }
.sign-in-again > .row { order: -1 }
.sign-in-again::backdrop { background: var(--background) }
fieldset[name=code] { display: contents }
.short-form { max-width: 30rem }
