.replay { width: min(42rem, 100vw - 1rem); max-width: none }
.story { margin-block: .4rem; color: var(--ink); font-size: 1.1rem }

#replay { width: 100%; max-height: 50dvh; border-radius: var(--wonky); background: #fff3cb; pointer-events: none }

.steps, .below, .evidence { display: flex; gap: .5rem; align-items: center }
.steps { justify-content: center; margin-top: .5rem; font-weight: 700 }
.steps span { min-width: 5rem; text-align: center }
.below { flex-wrap: wrap; margin-top: .5rem }
.evidence { margin-right: auto; font-size: 2rem }
.evidence :global(.thumbnail) { width: 6rem; height: 6rem }
