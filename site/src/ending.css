.ending { display: flex; flex-direction: column; gap: 0.8rem }
.ending h2 { margin-top: 0.6rem; outline: none; color: var(--primary); font-size: 1.9rem }
.culprits { font: 1.25rem / 1.3 var(--font-heading) }
.practice { font-weight: 600 }
.objections { margin: 0; padding-left: 1.1rem }
.objections:empty { display: none }

.awards { display: grid; gap: 0.5rem; margin: 0.4rem 0; padding: 0; list-style: none }
.awards li { display: flex; align-items: center; gap: 0.6rem; margin: 0; color: var(--muted-foreground) }
.awards :global(svg) { width: 2rem; height: 2rem; stroke-width: 1.3 }
.awards .earned { color: var(--pencil); font-weight: 600 }
.earned :global(svg) { fill: #f4ba20 }
button { min-height: 2.6rem; margin-top: auto; font-weight: 600 }
