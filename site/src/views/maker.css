.tools { display: grid; grid-template-columns: 1fr 1fr; gap: 0.5rem }
.tools button, .change-noon { min-height: 2.75rem }
.tools button { padding-inline: 0.4rem }
.rub-out { grid-column: 1 / -1 }
.no-spells { padding: 1rem }

/* The explanation goes under "Start the clock", which then fits on the screen with the room. */
@media (width < 60rem) {
  .arranging { display: contents }
  .arranging p { order: 1 }
}
