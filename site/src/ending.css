.ending { display: flex; flex-direction: column; gap: 0.8rem }
h2 { margin-top: 0.6rem; outline: none; color: var(--primary); font-size: 1.9rem }
.culprits { font: 1.25rem / 1.3 var(--font-heading) }
.objections { margin: 0; padding-left: 1.1rem }
.objections:empty { display: none }
.muted { font-size: 0.875rem }
