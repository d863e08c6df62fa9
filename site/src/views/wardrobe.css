.wardrobe { grid-area: wardrobe; display: flex; flex-wrap: wrap; gap: .5rem; align-content: start }

.shelf {
  display: flex;
  flex: 1 0 auto;
  justify-content: space-around;
  border-bottom: var(--felt-tip);
  border-radius: 14px 18px 5px 4px;
}

.shelf-undies { background: #ffdfe0 }
.shelf-clothes { background: #ffedb8 }
.shelf-coats { background: #ffd9b8 }
.shelf-lace { background: #e3d3f5 }
.shelf-hats { background: #ffdfe0 }
.shelf-trimmings { background: #ffedb8 }

.hanger {
  position: relative;
  flex-direction: column;
  gap: 0;
  min-width: 3.5rem;
  padding: .3rem .1rem .15rem;
  border: 0;
  background: none;
  box-shadow: none;
  font-size: .68rem;
  font-weight: 400;
}

.hanger.worn :global(.thumbnail) { opacity: .35 }
.hanger:hover { background: #fff8; rotate: -3deg }
.hanger[aria-pressed=true] { background: var(--yellow); font-weight: 700 }

@media (max-width: 56rem) {
  .wardrobe { flex-wrap: nowrap; overflow-x: auto; padding-bottom: .4rem }
}
