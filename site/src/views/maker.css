.tools { display: grid; grid-template-columns: 1fr 1fr; gap: 0.5rem }
.tools button, .blank button { min-height: 2.75rem }
.tools button { padding-inline: 0.4rem }
.rub-out { grid-column: 1 / -1 }

.listed { flex: 1 1 0; min-height: 7rem; margin: 0; padding: 0; overflow-y: auto; list-style: none }

.listed li {
  display: flex;
  align-items: center;
  gap: 0.6rem;
  min-height: 2.6rem;
  margin: 0;
  border-bottom: 1px solid var(--rule);
  line-height: 1.15;
  --picture-size: 2.1rem;
}

.words { flex: 1 }

.blank {
  display: grid;
  flex: 1;
  place-content: center;
  justify-items: center;
  gap: 0.75rem;
  padding: 1rem;
  border: 2px dashed var(--rule);
  border-radius: 0.75rem;
}

.blank p { color: var(--faded-ink); font: italic 1.1rem / 1.4 var(--font-heading); text-align: center }

@media (width < 60rem) {
  .listed { flex: none; min-height: 0; overflow: visible }
}
