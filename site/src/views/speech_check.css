ul { max-height: 8rem; margin: 0; padding: 0; overflow-y: auto; list-style: none }

li {
  display: grid;
  justify-items: start;
  gap: 0.4rem;
  margin: 0;
  padding: 0.15rem 0 0.15rem 0.65rem;
  border-left: 2px solid var(--trouble);
  overflow-wrap: anywhere;
}

li + li { margin-top: 0.7rem }

.all-clear { display: grid; flex: 1; place-content: center; justify-items: center; gap: 0.4rem }
.all-clear :global(svg) { width: 2rem; height: 2rem; color: var(--primary-text) }
