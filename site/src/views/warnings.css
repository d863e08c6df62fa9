.warning-bar {
  flex: 1 0 100%;
  padding: .3rem .9rem;
  border: 3px solid var(--red);
  border-radius: var(--wonky);
  background: #ffdfe0;
  color: var(--ink);
  font-weight: 700;
  line-height: 1.25;
}
