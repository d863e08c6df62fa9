.bench {
  grid-area: side;
  align-self: start;
  display: grid;
  gap: .55rem;
  padding: .75rem;
  border: var(--felt-tip);
  border-radius: var(--wonky);
  background: #fff1cf;
}

#vat { width: 100%; max-width: 20rem; margin: auto; cursor: crosshair }
#vat text { fill: var(--ink); font-size: 17px }

.hanging { pointer-events: none; transition: translate .35s ease-in-out }
.sinking.depth-whole { translate: 0 256px }
.sinking.depth-half { translate: 0 140px }

.tools { display: grid; grid-template-columns: repeat(6, minmax(0, 3.2rem)); justify-content: center; gap: .3rem }
.tools button { padding: .15rem; color: var(--indigo) }
.tools button[aria-pressed=true] { background: var(--indigo); color: white }
.tools svg { width: 100%; height: auto }

.tying { display: flex; gap: .3rem; align-items: center; justify-content: center; font-size: .78rem }
.tying button { min-height: 1.9rem; padding: 0 .4rem; border-width: 2px; font-size: inherit }

.condition { min-height: 1.3rem; font-size: .88rem; text-align: center }
.buttons { display: grid; grid-template-columns: 2fr 1fr; gap: .5rem }

.wearers { display: grid; grid-template-columns: repeat(5, minmax(0, 4rem)); justify-content: center; gap: .2rem .3rem }
.wearers span { grid-column: 1 / -1; font-size: .88rem; text-align: center }
.wearers button { padding: .1rem }
.wearers :global(svg) { width: 100%; height: auto }
