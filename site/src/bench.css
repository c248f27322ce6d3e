.bench {
  padding: 0.3rem 0 0.5rem;
  border-radius: 1rem;
  background: radial-gradient(at 50% 30%, #2e5f62, var(--bench) 75%);
  color: white;
  --foreground: white;
  --muted-foreground: #c3d8d6;
  --border: rgb(255 255 255 / 0.18);
  --ring: white;
}

.bench :global([role="tablist"]) { margin: 0 1rem }
.bench :global([role="tab"]) { align-items: baseline; padding-block: 0.6rem }
.bench :global([role="tabpanel"]) { padding: 0 }

small { color: inherit; font-weight: 400 }
canvas { display: block; width: 100%; cursor: default; outline-offset: -4px }

.lookup { min-height: 1.2rem; margin: 0; padding: 0 0.6rem; font-size: 0.85rem; line-height: 1.2rem; text-align: center }

/* The canvas is clear round the paper, and the words there are white. */
@media (forced-colors: active) {
  canvas { forced-color-adjust: none; background: var(--bench) }
}
