.panel {
  display: flex;
  flex-direction: column;
  gap: 0.5rem;
}

/* This has room for the longest advice, so that the controls under it keep still. */
.advice { min-height: 7.6rem; font-size: 0.875rem; line-height: 1.3 }

@media (max-width: 24rem) {
  .advice { min-height: 9rem }
}

.hint { margin: 0 -0.5rem; padding: 0.4rem 0.5rem; border-radius: 0.5rem; background: var(--highlighter) }

.rings-warning {
  display: flex;
  align-items: center;
  gap: 0.4rem;
  margin-top: 0.25rem;
  padding: 0.2rem 0.4rem;
  border: 1.5px solid #b4500c;
  border-radius: 0.5rem;
  background: #ffe2c4;
  color: #6b2c00;
  font-size: 0.78rem;
  font-weight: 600;
}

.rings-warning :global(svg) { flex: none; width: 1.1rem; height: 1.1rem }

.mixing { margin: auto 0 }

.triangle {
  position: relative;
  display: grid;
  gap: 0;
  margin: 0;
  padding: 0.3rem 0 0.4rem;
  border: 0;
}

legend { width: 100%; padding: 0; font-size: 0.9rem; font-weight: 400; text-align: center }
.tier { display: flex; justify-content: center; gap: 0.45rem }

.corner { position: absolute; color: var(--muted-foreground); font: italic 0.95rem var(--font-heading) }
.corner-spirit { top: 0.8rem; left: calc(50% + 1.8rem) }
.corner-water { bottom: 3rem; right: calc(50% + 6.1rem) }
.corner-vinegar { bottom: 3rem; left: calc(50% + 6.1rem) }

/* A choice is a dish that's filled a measure at a time, with its radio button hidden on top. */
.choice {
  position: relative;
  display: block;
  width: 2.45rem;
  height: 2.45rem;
  border-radius: 50%;
  transition: scale 0.15s;
}

.dish {
  display: grid;
  grid-template: repeat(4, 1fr) / 1fr;
  height: 100%;
  overflow: hidden;
  border: 1.5px solid var(--pencil);
  border-radius: 50%;
}

.choice input { position: absolute; inset: 0; z-index: 1; width: 100%; height: 100%; margin: 0; border-radius: 50%; opacity: 0; cursor: pointer }
.choice:hover { scale: 1.1 }
.choice:has(:checked) { z-index: 1; outline: 3px solid var(--primary); outline-offset: 2px }
.choice:has(:focus-visible) { outline-style: double; outline-width: 6px }

/* A blend that can't be poured is faded and struck through, but can still be chosen. */
.unavailable .dish {
  border-style: dashed;
  background: linear-gradient(45deg, transparent calc(50% - 1px), var(--pencil) 0 calc(50% + 1px), transparent 0);
}

.unavailable .dish span { opacity: 0.25 }

.used::after {
  content: "✓";
  position: absolute;
  inset: 0;
  display: grid;
  place-content: center;
  font-weight: 700;
  pointer-events: none;
}

.diamond {
  display: inline-block;
  width: 1.05rem;
  border: 1px solid var(--pencil);
  border-radius: 50%;
  background: var(--highlighter);
  color: var(--pencil);
  font-size: 0.7rem;
  line-height: calc(1.05rem - 2px);
  text-align: center;
}

.choice .diamond { position: absolute; top: 0.2rem; left: calc(50% - 0.525rem) }
.marked.used::after { top: 1.1rem }
.left { font-size: 0.85rem; font-weight: 600; line-height: 1.2rem; text-align: center }
.key { min-height: 1.2rem; color: var(--muted-foreground); font-size: 0.75rem; line-height: 1.2rem; text-align: center }

.measure-water { background: var(--water) }
.measure-vinegar { background: var(--vinegar) }
.measure-spirit { background: var(--spirit) }

.panel > button { min-height: 2.6rem; font-weight: 600 }

/* It says why it's disabled, so it has to stay easy to read. */
.panel > .short:disabled { border: 1.5px dashed var(--pencil); background: none; color: var(--pencil); opacity: 1 }
.others { display: flex; gap: 0.6rem }
.others button { flex: 1 }
.tally { color: var(--muted-foreground); font-size: 0.78rem; text-align: center }

/* A dish is a picture, so it keeps its colors and its white, and so do the signs on it. */
@media (forced-colors: active) {
  .dish, .diamond, .used::after { forced-color-adjust: none }
  .choice .dish { background-color: var(--paper) }
  .used::after { color: var(--foreground) }
}
