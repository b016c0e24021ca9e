.files { display: flex; }

/* A phone has room for just the icons. The words stay for a screen reader. */
@media (max-width: 40rem) {
  span { position: absolute; width: 1px; overflow: hidden; clip-path: inset(50%); }
}
