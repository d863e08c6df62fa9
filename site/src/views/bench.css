.bench {
  grid-area: side;
  align-self: start;
  display: grid;
  gap: .55rem;
  padding: .75rem;
  border: var(--felt-tip);
  border-radius: var(--wonky);
  background: #fff1cf;
}

#vat { width: 100%; max-width: 20rem; margin: auto; cursor: crosshair }
#vat text { fill: var(--ink); font-size: 17px }

#vat:not(:focus-visible) { outline: none }
#vat:not(:focus-visible) .aim { display: none }
.aim path { stroke: var(--red); stroke-width: 3 }
.aim text { stroke: white; stroke-width: 5; paint-order: stroke }

.hanging { pointer-events: none; transition: translate .35s ease-in-out }
.sinking.depth-whole { translate: 0 256px }
.sinking.depth-half { translate: 0 140px }

.tools { display: grid; grid-template-columns: repeat(6, minmax(0, 3.2rem)); justify-content: center; gap: .3rem }
.tools button { padding: .15rem; color: var(--indigo) }
.tools button[aria-pressed=true] { background: var(--indigo); color: white }
.tools svg { width: 100%; height: auto }

.tying { display: flex; gap: .3rem; align-items: center; justify-content: center; font-size: .78rem }
.tying button { min-height: 1.9rem; padding: 0 .4rem; border-width: 2px; font-size: inherit }

.condition { min-height: 1.3rem; font-size: .88rem; text-align: center }
.buttons { display: grid; grid-template-columns: 2fr 1fr; gap: .5rem }

.wearers { display: grid; grid-template-columns: repeat(5, minmax(0, 4rem)); justify-content: center; gap: .2rem .3rem }
.wearers span { grid-column: 1 / -1; font-size: .88rem; text-align: center }
.wearers button { padding: .1rem }
.wearers :global(svg) { width: 100%; height: auto }

/* On a phone the vat sits beside its buttons, so that the family stays in view. */
@media (max-width: 56rem) {
  .bench {
    grid-template: "vat tools" "vat tying" "vat condition" "vat buttons" "wearers wearers" / minmax(0, 1fr) minmax(0, 1fr);
    gap: .3rem;
    align-items: center;
    padding: .4rem;
  }

  #vat { grid-area: vat }
  .tools { grid-template-columns: repeat(auto-fit, 2.9rem) }
  .tools svg { width: 1.9rem }
  .tying span { display: none }
  .condition { min-height: 2.4em; font-size: .75rem; line-height: 1.2 }
  .buttons { gap: .3rem }
  .buttons button { padding-inline: .3rem; font-size: .85rem }
  .wearers { grid-area: wearers; grid-template-columns: auto repeat(5, 2.9rem); align-items: center }
  .wearers span { grid-column: auto; font-size: .75rem }
}
