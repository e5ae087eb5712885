@import "stet/look";

@palette { color: #a63a3f; gray: warm }

:root {
  --font-heading: "Iowan Old Style", "Palatino Linotype", Palatino, Georgia, "Liberation Serif", serif;
  --background: light-dark(#fbf7f0, #1b1817);
  --backing: #d6d4d2;
  --basting: #a39e97;
  --wood: #c49a6c;
  --highlight: #fff3c9;
}

@media screen and (prefers-color-scheme: dark) {
  :root { --backing: #100e0d; --basting: #57504a; --wood: #6b5036; --highlight: #40351a }
}

/* Any of these may hold a name or a title, which can be one long word. */
h1, h2, p, small { overflow-wrap: anywhere }

h1 { font-size: 2.25rem }
h2 { font: 600 1.4rem/1.2 var(--font-heading) }
q { font: italic 1.05rem var(--font-heading) }
.quilt-cards { display: grid; grid-template-columns: repeat(auto-fill, minmax(min(19rem, 100%), 1fr)); gap: 1.5rem; padding: 0; list-style: none }
.short-form { max-width: 28rem }

.sign-in { width: 100%; max-width: 24rem; margin-inline: auto }
.signed-out { visibility: hidden }
.sign-in-again { width: 26rem; border: 0; background: none; box-shadow: none }
.sign-in-again[open] { display: grid; gap: 1rem }
.sign-in-again > .row { order: -1 }
.sign-in-again::backdrop { background: var(--background) }

/* On a phone, a toast at the foot of the window would cover "Sew it in". */
@media (width < 56rem) {
  .over-quilt .toasts { --toasts-inset: .25rem 1rem auto auto }
}
