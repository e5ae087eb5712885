/* The top bar. */
.brand { font-family: var(--font-heading); font-size: 1.2rem; line-height: 1.1 }

/* Its links keep their width, and the name takes what's left. */
nav { flex: none }
.account { flex: 1 1 0; flex-wrap: nowrap; justify-content: end; min-width: min-content }
.account button { flex: none }
.account-link { display: grid; grid-auto-flow: column; grid-template-columns: max-content; grid-auto-columns: minmax(0, auto); align-items: center; gap: .5rem; color: inherit; text-decoration: none }
.account-link .wide-only { max-width: 10rem; overflow: hidden; text-overflow: ellipsis; white-space: nowrap }

/* Some letters are far wider than its circle. */
.account-link :global(.avatar) { overflow: hidden }

/* A tablet hasn't room for the links' icons. */
@media (48rem < width < 64rem) {
  nav :global(svg) { display: none }
}

/* Hardly a letter of the name would fit. */
@media (width < 50rem) {
  .account-link .wide-only { display: none }
}
