.speech, .noise { position: absolute; width: max-content; pointer-events: none }

.speech {
  top: 2.5%;
  translate: -50% 0;
  max-width: 38%;
  padding: .25em .7em;
  border: .18em solid var(--ink);
  border-radius: 1em .8em 1.1em .7em;
  background: white;
  font-size: max(.6rem, 1.8cqi);
  font-weight: 700;
  line-height: 1.25;
  text-align: center;
}

.speech::after {
  content: "";
  position: absolute;
  top: 100%;
  left: 46%;
  border: .5em solid transparent;
  border-top: .7em solid var(--ink);
}

.noise {
  top: 3%;
  translate: 20cqi 0;
  padding: .08em .2em;
  border-radius: .4em;
  background: var(--yellow);
  color: var(--red);
  font-size: 4.4cqi;
  rotate: -4deg;
  animation: pop .2s ease-out;
}

.noise.leftward { translate: calc(-100% - 20cqi) 0 }

@keyframes pop {
  from { scale: .3 }
  70% { scale: 1.2 }
}
