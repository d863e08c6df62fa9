.dares {
  display: grid;
  grid-template: "words button" / 1fr auto;
  flex: 1 0 100%;
  gap: .5rem;
  align-items: center;
  padding: .3rem .4rem .3rem .9rem;
  border-radius: var(--wonky);
  background: var(--indigo);
  color: white;
}

.hint, .room { grid-area: words; font-size: 1.05rem; font-weight: 700; line-height: 1.25 }
.room { visibility: hidden }
.dares button { min-height: 1.9rem; border: 0; box-shadow: none }

ul { display: grid; gap: .6rem; margin: .8rem 0; padding: 0 }
li { display: flex; gap: .7rem; margin: 0 }

.box { display: grid; flex: none; place-items: center; width: 1.8rem; height: 1.8rem; border: 3px solid; border-radius: 9px 5px 8px 6px }
.done .box { background: var(--green) }

@media (max-width: 56rem) {
  .dares { min-height: 3.7rem }
  .hint, .room { font-size: .8rem }
}
