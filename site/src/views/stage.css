.stage { grid-area: stage }

.frame {
  position: relative;
  container-type: inline-size;
  overflow: hidden;
  border: var(--felt-tip);
  border-radius: var(--wonky);
  user-select: none;
}

#stage { width: 100% }
.sitter { cursor: pointer }

.cards { display: grid; grid-template-columns: repeat(5, minmax(0, 1fr)); gap: .2rem }
.name-card { display: flex; flex-direction: column; align-items: center; outline: none }

.outfit { display: flex; flex-wrap: wrap; justify-content: center; gap: 2px; min-height: 2.1rem; text-align: center }
.outfit button { min-height: 0; padding: 1px; border-width: 2px; box-shadow: none }
.outfit button.wet { background: var(--green) }
.outfit :global(.thumbnail) { width: 1.7rem; height: 1.7rem }

@media (max-width: 56rem) {
  .outfit small { font-size: .6rem; line-height: 1.1 }
}

/* Those who aren't in an act sway and blink, each to their own beat. */
.fidgeting :global([data-part=head]) { animation: sway 3.1s var(--beat) ease-in-out infinite alternate }
.fidgeting :global([data-part$=arm]) { animation: sway 1.3s var(--beat) ease-in-out infinite alternate }
.fidgeting :global(.eye) { transform-origin: 0 -57px; animation: blink 4.3s var(--beat) infinite }

@keyframes sway {
  from { rotate: -4deg }
  to { rotate: 4deg }
}

@keyframes blink {
  0%, 94%, 100% { scale: 1 1 }
  97% { scale: 1 .1 }
}

.name {
  min-height: 1.6rem;
  max-width: 100%;
  padding: .2rem 0;
  border: 0;
  background: none;
  box-shadow: none;
  font-size: min(1.15rem, 2.5vw);
}

.shed { pointer-events: none; animation: shed .8s ease-in forwards }

@keyframes shed {
  to { translate: 0 -520px; visibility: hidden }
}

@media (prefers-reduced-motion: reduce) {
  .shed { display: none }
}
