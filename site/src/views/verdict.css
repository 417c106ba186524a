.verdict { display: grid; justify-items: center; gap: 0.7rem; padding-top: 0.3rem; text-align: center }
.verdict header { display: flex; flex-wrap: wrap; align-items: center; justify-content: center; gap: 0.3rem 1rem }
.verdict h2 { outline: 0; color: var(--paper) }
.verdict header h2 { font-size: 2.1rem }
.verdict header .stars { font-size: 2rem; color: var(--gold) }
.verdict .row { justify-content: center }

.stars { display: inline-flex; gap: 0.1em; color: #b97d12 }
.stars span { display: flex; opacity: 0.4 }
.stars :global(svg) { width: 1em; height: 1em }
.stars .earned { opacity: 1 }
.stars .earned :global(svg) { fill: var(--gold) }

.wrong { display: flex; flex-wrap: wrap; justify-content: center; gap: 0.4rem; margin: 0; padding: 0; list-style: none }

.wrong li {
  display: flex;
  align-items: center;
  gap: 0.5rem;
  margin: 0;
  padding: 0.3rem 0.8rem 0.3rem 0.5rem;
  border-radius: 0.6rem;
  background: var(--tile);
  font-size: 0.88rem;
  line-height: 1.25;
  text-align: start;
}

.wrong span { display: grid }
.wrong small { color: #e6dcf2; font-size: inherit }

@media (width < 40rem) {
  .wrong, .wrong li { width: 100% }
}

@media (prefers-reduced-motion: no-preference) {
  .verdict .earned { animation: land 0.45s backwards cubic-bezier(0.3, 1.8, 0.6, 1) }
  .verdict .earned:nth-child(2) { animation-delay: 0.2s }
  .verdict .earned:nth-child(3) { animation-delay: 0.4s }
}

@keyframes land { from { scale: 0; rotate: -90deg } }
