@import "stet/look";

@palette { color: #43418f; gray: warm }

:root {
  --font-size: 15px;
  --font-heading: "Iowan Old Style", Charter, "Bitstream Charter", Georgia, serif;
  --must-stay: light-dark(#fdf0c2, #4a3e14);
}

h1 { font-size: 1.9rem; font-weight: 500 }
h2 { font: 500 1.35rem/1.3 var(--font-heading) }

.brand { display: flex; align-items: center; gap: 0.5rem; font: 600 1.25rem var(--font-heading); color: var(--primary-text); text-decoration: none }

/* Whatever a customer said, or is quoted as saying. */
.words { margin: 0; padding: 0; border: 0; font: 1.15rem/1.6 var(--font-heading); color: var(--foreground); overflow-wrap: anywhere }
.writing { min-height: 7rem; font: 1.15rem/1.6 var(--font-heading) }
.credit { color: var(--muted-foreground); overflow-wrap: anywhere }

/* What a marketer wrote to a customer. */
.note { display: flex; max-width: none; gap: 0.5rem; padding: 0.6rem 0.8rem; border-radius: var(--radius); background: var(--muted); overflow-wrap: anywhere }
.note svg { flex: none; margin-top: 0.25em; color: var(--muted-foreground) }

.alert { max-width: none }
.list small { white-space: normal; overflow: visible }
.list p { overflow-wrap: anywhere }
.people li { align-items: center; gap: 0.75rem }
.cards { display: grid; grid-template-columns: repeat(auto-fill, minmax(min(26rem, 100%), 1fr)); gap: 1rem }

.short-form { max-width: 30rem }
.long-form { width: 100%; max-width: 48rem; margin-inline: auto }
.long-form legend + p { margin-top: -0.35rem; max-width: none }
.long-form legend { font: 1.2rem var(--font-heading) }
.long-form fieldset + fieldset { margin-top: 0.75rem }

/* A checkbox or a radio button with a box round it. */
.choices { display: grid; grid-template-columns: repeat(auto-fill, minmax(9.5rem, 1fr)); gap: 0.5rem }
.choice { display: flex; align-items: center; gap: 0.5rem; width: 100%; padding: 0.55rem 0.7rem; border: 1px solid var(--border); border-radius: var(--radius); cursor: pointer }
.choice input { flex: none; margin: 0 }
.choice svg { flex: none; color: var(--muted-foreground) }
.choice:has(:checked) { border-color: var(--primary); background: color-mix(in srgb, var(--primary) 6%, transparent) }
.choice.must-stay:has(:checked) { border-color: transparent; background: var(--must-stay) }

.sign-in { width: 100%; max-width: 24rem; margin-inline: auto }
.signed-out { visibility: hidden }
.sign-in-again { width: 26rem; border: 0; background: none; box-shadow: none }
.sign-in-again[open] { display: grid; gap: 1rem }
.sign-in-again > .row { order: -1 }
.sign-in-again::backdrop { background: var(--background) }
