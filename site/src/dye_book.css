.book { display: grid; align-content: start; gap: 0.4rem }
ul { margin: 0; padding: 0; list-style: none }

li {
  display: grid;
  grid-template-columns: 5.6rem 1fr;
  align-items: center;
  margin: 0 -0.4rem;
  padding: 0 1.1rem 0 0.4rem;
  border-radius: 0.4rem;
  font-size: 0.8rem;
  line-height: 1.3rem;
}

li:nth-child(4n + 1) { margin-top: 0.45rem }
.candidate { background: var(--highlighter); font-weight: 700 }

.track {
  position: relative;
  height: 1.3rem;
  background: linear-gradient(to left, var(--edge) 1px, transparent 0) 0 0 / 10% 100%;
}

.dot {
  position: absolute;
  top: 0.05rem;
  width: 1.2rem;
  margin-left: -0.6rem;
  border: 1.5px solid var(--dye);
  border-radius: 50%;
  background: color-mix(in srgb, var(--dye) 50%, white);
  font-size: 0.68rem;
  font-weight: 700;
  line-height: calc(1.2rem - 3px);
  text-align: center;
}

@media (prefers-reduced-motion: no-preference) {
  .dot { transition: left 0.35s ease-out }
}

/* The chart keeps its colors. The picked spot's rows are outlined instead of yellow. */
@media (forced-colors: active) {
  .track { forced-color-adjust: none; color: var(--foreground) }
  .candidate { outline: 2px solid Highlight; outline-offset: -1px }
}
