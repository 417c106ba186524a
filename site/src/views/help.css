.help { width: min(34rem, 100vw - 1.5rem); background: var(--paper); color: var(--ink); font-size: 0.95rem }
.help h2 { outline: 0 }
.help h3 { margin: 1rem 0 0.5rem; font: bold 1.15rem var(--font-heading) }
.help ol { margin: 0.7rem 0 0; padding-inline-start: 1.3rem }
.help ul { display: grid; gap: 0.4rem; margin: 0; padding: 0; list-style: none }
.help ul li { display: flex; align-items: center; gap: 0.75rem; margin: 0 }
.help p { margin-top: 0.8rem }
.help footer { display: flex; justify-content: end; margin-top: 1rem }
