.account-link { display: flex; align-items: center; gap: .5rem; color: inherit; text-decoration: none }
.account-link .wide-only { max-width: 10rem; overflow: hidden; text-overflow: ellipsis; white-space: nowrap }
