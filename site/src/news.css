.news { display: grid; gap: 0.7rem; scroll-margin: 0.75rem; outline: none }

/* It stays on the page for screen readers, but takes no room. */
.news:empty { position: absolute }

.finish { border-left: 6px solid var(--agrees) }
.unsaved, .unreadable { border-left: 6px solid var(--north) }
.unreadable { grid-template-columns: 1fr auto; align-items: center; margin-bottom: 0.6rem; padding: 0.4rem 0.5rem 0.4rem 1rem }

/* style.css has the heights that the table gives up for the two warnings. */
@media (max-width: 56rem) {
  .unsaved { padding: 0.25rem 0.6rem; font-size: 0.85rem; line-height: 1.25 }

  /* The long cards leave room for the table above them, even when a win follows Put it right. */
  .news:has(:global(.argument), :global(.mend)) {
    --card-padding: 0.6rem;
    --room-below-card: 0.3rem;
    gap: 0.4rem;
    scroll-margin: var(--room-below-card);
  }

  .news:has(:global(.argument), :global(.mend)) :global(.slip) { padding-block: var(--card-padding) }
  :global(.mend:has(p + p)) + .finish p { display: none }
}
