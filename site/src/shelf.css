.bottle { position: absolute; display: grid; justify-items: center; width: 2rem; padding-top: 0.6rem }

.bottle-water { right: calc(50% + 6.5rem); bottom: 4.3rem; --solvent: var(--water) }
.bottle-vinegar { left: calc(50% + 6.5rem); bottom: 4.3rem; --solvent: var(--vinegar) }
.bottle-spirit { left: calc(50% + 4.25rem); top: 0.2rem; --solvent: var(--spirit) }

.glass {
  position: relative;
  display: flex;
  flex-direction: column-reverse;
  gap: 1px;
  width: 1.7rem;
  height: 3.6rem;
  padding: 1px;
  border: 1.5px solid var(--pencil);
  border-radius: 0.65rem 0.65rem 0.25rem 0.25rem;
  background: white;
}

/* The neck, with its cork. */
.glass::before {
  content: "";
  position: absolute;
  bottom: 100%;
  left: calc(50% - 0.32rem);
  width: 0.64rem;
  height: 0.6rem;
  border: 1.5px solid var(--pencil);
  border-bottom: 0;
  border-radius: 0.15rem 0.15rem 0 0;
  background: linear-gradient(#b59873 55%, white 0);
}

.measure { flex: none; height: 0.375rem; border-radius: 1px; background: var(--solvent) }
.taken { background: repeating-linear-gradient(135deg, var(--pencil) 0 1px, var(--solvent) 1px 4px) }
.lacking { border: 1px dashed var(--primary); background: none }

.figures { display: flex; align-items: baseline; gap: 0.15rem; font-size: 0.85rem; line-height: 1.1rem }
.figures small { color: var(--muted-foreground); font-size: 0.72rem }
.figures .short { color: var(--primary-text); font-weight: 700 }

@media (forced-colors: active) {
  .glass { forced-color-adjust: none }
}
