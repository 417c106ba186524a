.lines { flex: 1 1 0; min-height: 7rem; margin: 0 -0.5rem; padding: 2px 0.5rem; overflow-y: auto; list-style: none }
.lines :global(ul) { gap: 0.25rem }
.lines :global(ul > li) { padding: 0 0.3rem; border-color: var(--rule); background: #fffaf0 }

.line { display: flex; flex: 1; align-items: center; gap: 0.5rem; min-height: 2.4rem; --picture-size: 2.1rem }
.words { flex: 1; line-height: 1.15 }

.acted { margin: 0 0 0.25rem; padding-inline: 0.5rem; border-radius: 0.5rem }
.acted[aria-current] { background: var(--gold) }
.waiting { opacity: 0.65 }
.worked { color: var(--undone) }
.failed { color: var(--blocked) }

.empty-list {
  display: grid;
  flex: 1;
  place-content: center;
  justify-items: center;
  gap: 0.75rem;
  border: 2px dashed var(--rule);
  border-radius: 0.75rem;
}

.hint { color: var(--faded-ink); font: italic 1.1rem / 1.4 var(--font-heading); text-align: center }

@media (width < 60rem) {
  .lines { flex: none; min-height: 0; overflow: visible }
}

/* A row's handle and its cross are each as big as a thumb, and give the words what's left. */
@media (width < 60rem), (pointer: coarse) {
  .for-thumbs :global(ul > li) { gap: 0; padding: 0 }
  .for-thumbs :global(button) { flex: none; width: 2.75rem; height: 2.75rem }
  .for-thumbs .line { gap: 0.35rem }
  .for-thumbs .words { padding-block: 0.2rem }

  /* The handle's dots fill whatever its padding leaves. */
  .for-thumbs :global(li > button) { padding: 0.8125rem 1rem }
}
