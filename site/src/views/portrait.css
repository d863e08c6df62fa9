.unveiling { width: min(62rem, 100vw - 1rem); max-width: none }
.unveiling::backdrop { animation: flash .9s ease-out }

.framed {
  margin-block: .8rem;
  padding: 2.2%;
  border: var(--felt-tip);
  border-radius: var(--wonky);
  background: repeating-linear-gradient(50deg, #ffc531 0 12px, #eda21c 12px 18px);
  rotate: -.8deg;
}

.framed svg { width: 100%; outline: 3px solid var(--ink) }
.framed :global(.drip) { animation: none }

.choices { display: flex; flex-wrap: wrap; gap: .5rem; justify-content: end }

@keyframes flash {
  from { background: white }
}
