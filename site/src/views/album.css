/* It starts below any notice. */
.album { width: min(62rem, 100vw - 1rem); max-width: none; max-height: calc(100dvh - 4rem); margin-block: 3.5rem auto }

.top { display: flex; flex-wrap: wrap; gap: .5rem; align-items: center; justify-content: space-between; margin-bottom: .6rem }
h2 { min-width: 0; font-size: min(1.6rem, 5vw) }
h3 { color: var(--indigo); font-size: 1.15rem }

.blank { padding: 2.5rem 1rem; border: 3px dashed var(--ink); border-radius: var(--wonky); color: var(--ink); font-size: 1.1rem; text-align: center }

.album :global([role=tablist]) { gap: .3rem; margin-bottom: .6rem; padding: 5px; border: 0; box-shadow: none; overflow-x: auto }
.album :global([role=tab]) { flex: none; margin: 0; padding-inline: .7rem }
.album :global([role=tab][aria-selected=true]) { background: var(--indigo); color: white }

.picture { display: grid; grid-template-columns: minmax(0, 1fr); gap: .3rem; margin-bottom: 1rem }
.picture > button { justify-self: end }

/* Two pictures go side by side wherever that leaves the captions large enough to read. */
@media (min-width: 70rem) {
  .album { width: min(78rem, 100vw - 1rem) }
  .pictures:not(.both) { max-width: 60rem; margin-inline: auto }
  .both { display: grid; grid-template-columns: repeat(2, minmax(0, 1fr)); gap: 1rem; align-items: start }
}
