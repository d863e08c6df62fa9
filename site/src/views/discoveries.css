.markings { grid-area: wardrobe; display: grid; grid-template-columns: repeat(5, minmax(0, 1fr)); gap: .5rem }
.in-sight { display: grid; gap: .6rem }

article { display: flex; flex-direction: column; gap: .3rem; text-align: center }
article h3 { display: none }
strong { color: var(--indigo); font-size: 1.2rem }
q { min-height: 2.6em; font-size: .9rem; font-style: italic; line-height: 1.3 }

ul { display: grid; gap: .3rem; max-height: 13rem; margin: 0; padding: 5px; overflow-y: auto; list-style: none }
li { margin: 0 }

li button {
  width: 100%;
  min-height: 2rem;
  padding: .2rem .4rem;
  border-width: 2px;
  background: #dfe9fb;
  box-shadow: none;
  font-size: .78rem;
  font-weight: 400;
  line-height: 1.2;
  white-space: normal;
}

li button:has(:global(.thumbnail)) { justify-content: start; text-align: left }
li :global(.thumbnail) { flex: none }

/* A count starts with its own space, so no line can break before it either. */
.count { white-space: nowrap }

.keepsake {
  grid-area: side;
  align-self: start;
  display: grid;
  gap: .5rem;
  padding: .75rem;
  border: var(--felt-tip);
  border-radius: var(--wonky);
  background: #fff1cf;
}

@media (max-width: 56rem) {
  .markings { grid-template-columns: 1fr 1fr; row-gap: 1rem }
  article h3 { display: block }
}
