.line {
  display: grid;
  grid-template-columns: repeat(9, 1fr);
  row-gap: 0.9rem;
  margin: 0;
  padding: 0.4rem 0 0;
  outline: none;
  list-style: none;
}

li {
  position: relative;
  display: grid;
  grid-template-columns: 100%;
  align-content: start;
  justify-items: center;
  gap: 0.3rem;
  min-width: 0;
}

/* Each item has its own length of rope, so the line can wrap on a phone. */
li::before {
  content: "";
  position: absolute;
  inset: 3px 0 auto;
  height: 3px;
  background: repeating-linear-gradient(110deg, #b59873 0 4px, #8d7250 4px 6px);
}

.cloth {
  position: relative;
  display: grid;
  grid-template-columns: 100%;
  justify-items: center;
  width: 100%;
  padding: 0;
  background: none;
}

/* The peg. */
.cloth::after {
  content: "";
  position: absolute;
  top: -6px;
  left: calc(50% - 4px);
  width: 8px;
  height: 22px;
  border: 1.5px solid var(--pencil);
  border-radius: 3px;
  background: linear-gradient(#e7c58e 40%, #8b8790 0 55%, #e7c58e 0);
}

canvas {
  width: min(100%, 6.4rem);
  filter: drop-shadow(2px 4px 2px rgb(80 50 40 / 0.18));
  transform-origin: 50% 4%;
  transition: opacity 0.3s, scale 0.15s;
  animation: sway 4.2s ease-in-out infinite alternate;
}

li:nth-child(3n) canvas { animation-duration: 3.4s; animation-delay: -2s }
li:nth-child(3n + 1) canvas { animation-duration: 5s; animation-delay: -3.5s }

@keyframes sway {
  from { rotate: -2deg }
  to { rotate: 2deg }
}

.name {
  padding: 0 0.35rem;
  border-radius: 1rem;
  font-size: 0.875rem;
  font-weight: 600;
  white-space: nowrap;
}

.cloth:enabled:hover canvas { scale: 1.07 }
.cloth[aria-pressed="true"] .name { background: #ffd95e; color: var(--foreground) }
small { color: var(--muted-foreground); font-style: italic; line-height: 1.75rem }
.faded canvas { opacity: 0.4 }
button:disabled { opacity: 1 }

/* A garment that has been caught drips. */
.caught .name { background: var(--primary); color: white }

.caught .cloth::before {
  content: "";
  position: absolute;
  top: 55%;
  left: 46%;
  z-index: 1;
  width: 0.6rem;
  height: 0.6rem;
  border-radius: 0 50% 50%;
  background: var(--primary);
  opacity: 0;
  rotate: 45deg;
  animation: drip 1.3s ease-in infinite;
}

@keyframes drip {
  20% { opacity: 1 }
  to { translate: 0 2.4rem; opacity: 0.2 }
}

/* These shrink with their column, so that one never covers the next. */
.marks {
  display: flex;
  width: min(100% - 2px, 6rem);
  border: 1px solid var(--edge);
  border-radius: 1rem;
  background: var(--paper);
}

.marks button {
  flex: auto;
  min-height: 1.65rem;
  padding: 0;
  border-radius: 1rem;
  color: var(--muted-foreground);
  font-size: 0.78rem;
  text-align: center;
}

.marks button[aria-pressed="true"] { color: white }
.marks .mark-cleared[aria-pressed="true"] { background: var(--bench) }
.marks .mark-suspected[aria-pressed="true"] { background: var(--primary) }

@media (max-width: 54rem) {
  .line { grid-template-columns: repeat(5, 1fr) }
  .stain { grid-row: span 2 }
  canvas { width: min(88%, 5rem) }
  .name { padding: 0 0.15rem; font-size: min(0.75rem, 3.1vw) }
  small { font-size: 0.7rem }
  .marks button { min-height: 2rem; font-size: 0.7rem }
}

@media (prefers-reduced-motion: reduce) {
  canvas, .caught .cloth::before { animation: none }
}
