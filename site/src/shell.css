.count {
  min-width: 1.25rem;
  padding-inline: 0.3rem;
  border-radius: 1rem;
  background: var(--primary);
  color: var(--primary-foreground);
  font-size: 0.75rem;
  font-weight: 700;
  line-height: 1.25rem;
  text-align: center;
}

[href="/cards"] .count { background: #fbcf3f; color: var(--ink) }
.own-name { max-width: 10rem; overflow: hidden; text-overflow: ellipsis; white-space: nowrap }
.brand { white-space: nowrap }
.alert { margin-bottom: 1.5rem }

@media (max-width: 68rem) {
  .own-name { display: none }
}

/* A tablet's bar has room for the links, but not for the app's name too. */
@media (40rem < width <= 58rem) {
  .brand span { display: none }
}

/* On a phone the links are in a bar at the bottom, and a count sits on its icon's corner. */
@media (max-width: 40rem) {
  nav a { position: relative }
  .count { position: absolute; top: 0.1rem; inset-inline-start: 56% }
}
