.markings { grid-area: wardrobe; display: grid; grid-template-columns: repeat(5, minmax(0, 1fr)); gap: .5rem }

article { display: flex; flex-direction: column; gap: .3rem; text-align: center }
article h3 { display: none }
strong { color: var(--indigo); font-size: 1.2rem }
q { min-height: 2.6em; font-size: .9rem; font-style: italic; line-height: 1.3 }

.keepsake {
  grid-area: side;
  align-self: start;
  display: grid;
  gap: .5rem;
  padding: .75rem;
  border: var(--felt-tip);
  border-radius: var(--wonky);
  background: #fff1cf;
}

@media (max-width: 56rem) {
  .markings { grid-template-columns: 1fr 1fr; row-gap: 1rem }
  article h3 { display: block }
}
