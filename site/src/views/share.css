.uncopied {
  display: grid;
  gap: 0.4rem;
  width: 100%;
  padding: 0.6rem 0.75rem;
  border: 1px solid var(--blocked);
  border-radius: var(--radius);
  background: #fffaf0;
  color: var(--ink);
  font-size: 0.9rem;
  text-align: start;
  scroll-margin-block: 0.5rem;
}

/* One tap selects the whole link. */
.uncopied b { display: inline-block; font-weight: 600; overflow-wrap: anywhere; user-select: all }

/* It's in the middle, since a maker's list moves up as it goes, and has its crosses at the side. */
.uncopied button { justify-self: center; min-height: 2.75rem; border-color: transparent; background: var(--paper-shade); color: inherit }
.uncopied button:hover { background: var(--rule) }
