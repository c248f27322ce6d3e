@import "stet/look";

@palette { color: #b8305f; gray: warm }

/* The page is always light, since dyes have to be judged against white paper. */
:root {
  --font-heading: "Iowan Old Style", "Palatino Linotype", Palatino, Georgia, "Liberation Serif", serif;
  --radius: 0.7rem;
  --wall: #f8efe4;
  --paper: #fffcf6;
  --edge: #dccdb9;
  --bench: #21494d;
  --pencil: #423a48;
  /* This yellow marks a hint's advice, and the picked spot's dyes and blends. */
  --highlighter: #fff0b8;
}

body {
  min-height: 100dvh;
  background: linear-gradient(#f6dfe0, var(--wall) 17rem) no-repeat var(--wall);
}

main {
  display: grid;
  grid-template-columns: minmax(0, 1fr);
  gap: 0.9rem;
  max-width: 74rem;
  margin: 0 auto;
  background: none;
  padding: 0.8rem clamp(0.5rem, 2vw, 1.5rem) 3rem;
}

main > header,
main > header hgroup {
  display: flex;
  flex-wrap: wrap;
  align-items: baseline;
  gap: 0.2rem 1rem;
}

main > header hgroup { flex: 1 1 20rem }
h1 { font-size: 2rem }
main > header p, .panel p { margin: 0 }
h2 { font-family: var(--font-heading) }
.panel h2 { margin: 0; font-size: 1.35rem }
.panel .muted { font-size: 0.85rem }
h1 em { color: var(--primary) }
main > header button { color: var(--primary-text); font-size: 0.875rem }
.wash-name { font-weight: 600 }
.menu { display: flex }

.room {
  display: grid;
  grid-template-columns: minmax(0, 1fr) 21rem;
  gap: 1rem;
}

@media (max-width: 54rem) {
  .room { grid-template-columns: minmax(0, 1fr) }
}

/* The controls are in the bottom right corner, where messages would otherwise be. */
@media (width > 54rem) {
  .toasts { --toasts-inset: auto auto 1rem 1rem }
}

.panel {
  padding: 0.9rem 1rem 1rem;
  border: 1px solid var(--edge);
  border-radius: 1rem;
  background: var(--paper);
}

dialog h2 { font-size: 1.4rem }
dialog li + li { margin-top: 0.4rem }

/* The solvents' and the dyes' colors have to match those that colors.stet gives the canvases. */
:root {
  --water: rgb(140 210 232);
  --vinegar: rgb(222 164 96);
  --spirit: rgb(172 146 228);
}

.dye-pink { --dye: rgb(232 72 128) }
.dye-blue { --dye: rgb(52 124 214) }
.dye-yellow { --dye: rgb(244 186 32) }
.dye-green { --dye: rgb(40 158 110) }
