ul { display: grid; gap: .3rem; max-height: 13rem; margin: 0; padding: 5px; overflow-y: auto; list-style: none }
li { margin: 0 }

li button {
  width: 100%;
  min-height: 2rem;
  padding: .2rem .4rem;
  border-width: 2px;
  background: #dfe9fb;
  box-shadow: none;
  font-size: .78rem;
  font-weight: 400;
  line-height: 1.2;
  white-space: normal;
}

li button:has(:global(.thumbnail)) { justify-content: start; text-align: left }
li :global(.thumbnail) { flex: none }

/* A count starts with its own space, so no line can break before it either. */
.count { white-space: nowrap }
