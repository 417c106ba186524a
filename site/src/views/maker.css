.tools { display: grid; grid-template-columns: 1fr 1fr; gap: 0.5rem }
.tools button, .blank button { min-height: 2.75rem }
.tools button { padding-inline: 0.4rem }
.rub-out { grid-column: 1 / -1 }

.listed { flex: 1 1 0; min-height: 7rem; margin: 0 -0.5rem; padding: 2px 0.5rem; overflow-y: auto }
.listed :global(ul) { gap: 0.25rem }
.listed :global(ul > li) { padding: 0 0.3rem; border-color: var(--rule); background: #fffaf0 }

.line { display: flex; flex: 1; align-items: center; gap: 0.5rem; min-height: 2.4rem; --picture-size: 2.1rem }
.words { flex: 1; line-height: 1.15 }

.blank {
  display: grid;
  flex: 1;
  place-content: center;
  justify-items: center;
  gap: 0.75rem;
  padding: 1rem;
  border: 2px dashed var(--rule);
  border-radius: 0.75rem;
}

.blank p { color: var(--faded-ink); font: italic 1.1rem / 1.4 var(--font-heading); text-align: center }

@media (width < 60rem) {
  .listed { flex: none; min-height: 0; overflow: visible }

  /* The explanation goes under "Start the clock", which then fits on the screen with the room. */
  .arranging { display: contents }
  .arranging p { order: 1 }
}

/* A row's handle and its cross are each as big as a thumb, and give the words what's left. */
@media (width < 60rem), (pointer: coarse) {
  .listed :global(ul > li) { gap: 0; padding: 0 }
  .listed :global(button) { flex: none; width: 2.75rem; height: 2.75rem }
  .line { gap: 0.35rem }
  .words { padding-block: 0.2rem }

  /* The handle's dots fill whatever its padding leaves. */
  .listed :global(li > button) { padding: 0.8125rem 1rem }
}
