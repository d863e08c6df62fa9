@import "stet/look";

@palette { color: #2c4aa0 }

:root {
  --ink: #26213a;
  --indigo: #2c4aa0;
  --green: #a5e054;
  --yellow: #ffd54d;
  --red: #d23a30;
  --paper: #fffaf0;
  --felt-tip: 4px solid var(--ink);
  --wonky: 22px 10px 26px 12px / 12px 24px 10px 22px;
  --font-sans: "Chalkboard SE", "Comic Sans MS", "Comic Neue", ui-rounded, "Liberation Sans", sans-serif;
}

html, body { background: var(--paper); color: var(--ink) }
h1, h2, h3, p { margin: 0 }

main {
  display: grid;
  grid-template: "top top" auto "stage side" auto "wardrobe side" 1fr / minmax(0, 1fr) 19.5rem;
  gap: .6rem .9rem;
  max-width: 96rem;
  margin: auto;
  padding: .6rem 1rem 1rem;
  background: none;
  color: var(--ink);
}

main > header { grid-area: top; display: flex; flex-wrap: wrap; gap: .5rem; align-items: center }
h1 { margin-right: auto; max-width: 100%; min-height: 2rem; align-content: center; color: var(--indigo); font-size: 2.6rem }
h2 { color: var(--indigo); font-size: 1.6rem }

svg { display: block; stroke-linecap: round; stroke-linejoin: round }
.lettering { max-width: 100% }
.thumbnail { width: 3.2rem; height: 3.2rem }

button {
  height: auto;
  min-height: 2.5rem;
  border: 3px solid var(--ink);
  border-radius: 14px 8px 16px 9px / 9px 15px 8px 14px;
  background: white;
  box-shadow: 0 2px 0 var(--ink);
  color: var(--ink);
  font-weight: 700;
  cursor: pointer;
}

button:hover:enabled { filter: brightness(.96) }
button:active:enabled { translate: 0 2px; box-shadow: none }
button:disabled { opacity: .45; cursor: default }
button[aria-pressed=true], button.sunny { background: var(--yellow) }
button.go { background: var(--green); font-size: 1.15rem }

dialog { padding: 1rem; border: var(--felt-tip); border-radius: var(--wonky); background: var(--paper); color: var(--ink) }

/* A notice takes the title's place and scrolls with it, since all the rest of the page is in use. */
.toasts {
  --toasts-inset: .35rem auto auto max(.5rem, 50% - 47.5rem);
  position: absolute !important;
  display: grid;
  width: min(34rem, 100% - 1rem);
  max-width: none;
  margin: 0;
  padding: 0;
}

.toast {
  grid-area: 1 / 1;
  align-items: center;
  height: clamp(2.4rem, 8vw, 3rem);
  min-height: 0;
  margin: 0;
  padding-block: 0;
  border: var(--felt-tip);
  border-radius: var(--wonky);
  background: var(--green);
  box-shadow: none;
  font-size: clamp(.8rem, 3.8vw, 1.2rem);
  font-weight: 700;
  line-height: 1;
}

.toast button { min-height: 0; border: 0; background: none; box-shadow: none }

/* A touch goes through the vat's dye to any mark under it, and through a picture to its button. */
.dye:not([data-mark]), .thumbnail, button svg { pointer-events: none }
.dye[data-mark], .holes { cursor: help }
.dye[data-mark]:hover, .holes:hover { stroke: var(--red); stroke-width: 2 }
.dye path { transition: fill .7s }
.frozen svg * { animation-play-state: paused !important }

/* Blue blends only with other dye, so the color of the cloth or fur can't change it. Lines blend only
   with their own cloth, or each would get a layer as large as the stage. */
.dye .blue, .lines-behind { mix-blend-mode: darken }
.dyed, [data-thing] { isolation: isolate }

@media (max-width: 56rem) {
  main { grid-template: "top" "stage" "wardrobe" "side" / minmax(0, 1fr); padding-inline: .5rem }
  main > header button { padding-inline: .5rem; font-size: .8rem }
}

/* The five buttons stay on one row. */
@media (max-width: 31rem) {
  main > header { column-gap: .3rem }
  main > header > button { flex: auto; padding-inline: .25rem }
  main > header > button svg { display: none }
}

@media (max-width: 23rem) {
  main > header > button.sunny { flex: 99 1 0; padding-block: 0; line-height: 1; white-space: normal }
}

@media (prefers-reduced-motion: reduce) {
  * { animation: none !important; transition: none !important }
}
