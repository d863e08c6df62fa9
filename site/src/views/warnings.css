.warning-bar {
  display: flex;
  flex: 1 0 100%;
  gap: .5rem;
  align-items: center;
  justify-content: space-between;
  padding: .3rem .9rem;
  border: 3px solid var(--red);
  border-radius: var(--wonky);
  background: #ffdfe0;
  color: var(--ink);
  font-weight: 700;
  line-height: 1.25;
}

.warning-bar :global(button) { flex: none; min-height: 1.9rem }

.away {
  grid-column: 1 / -1;
  display: grid;
  gap: 1.2rem;
  justify-items: center;
  padding: 4rem 1rem;
  border: var(--felt-tip);
  border-radius: var(--wonky);
  background: #fff1cf;
}

.away p { color: var(--ink); font-size: 1.4rem; font-weight: 700; text-align: center }
