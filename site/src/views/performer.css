.speech, .noise { position: absolute; width: max-content; translate: -50% 0; pointer-events: none }

.speech {
  top: 2.5%;
  max-width: 38%;
  padding: .25em .7em;
  border: .18em solid var(--ink);
  border-radius: 1em .8em 1.1em .7em;
  background: white;
  font-size: max(.6rem, 1.8cqi);
  font-weight: 700;
  line-height: 1.25;
  text-align: center;
}

.speech::after {
  content: "";
  position: absolute;
  top: 100%;
  left: 46%;
  border: .5em solid transparent;
  border-top: .7em solid var(--ink);
}

.noise {
  bottom: 3%;
  padding: .08em .2em;
  border-radius: .4em;
  background: var(--yellow);
  color: var(--red);
  font-size: 5cqi;
  rotate: -6deg;
  animation: pop .2s ease-out;
}

@keyframes pop {
  from { scale: .3 }
  70% { scale: 1.2 }
}
