.notebook { display: grid; grid-template-columns: minmax(0, 1fr); align-content: start; gap: 0.4rem; --background: var(--paper) }
.notebook :global(th) { min-width: 6rem; white-space: normal; vertical-align: bottom }
.notebook :global(td) { height: auto; padding-block: 0.35rem; white-space: normal }
/* When the game is over there's no dye book, and a column more to fit in. */
.notebook:last-child { grid-column: 1 / -1 }
.spots { display: flex; flex-wrap: wrap; gap: 0.2rem }
.dyes { font-size: 0.8rem }

.spot {
  padding: 0 0.45rem;
  border: 1.5px solid transparent;
  border-radius: 1rem;
  background: color-mix(in srgb, var(--dye) 30%, white);
  font-size: 0.78rem;
  white-space: nowrap;
}

.stray { border-color: var(--pencil); font-weight: 700 }
