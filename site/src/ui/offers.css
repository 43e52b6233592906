.offers { display: grid; grid-template-columns: repeat(3, minmax(0, 17rem)); justify-content: center; gap: 0.6rem; padding: 0.5rem 1rem 1rem }
.offer {
  position: relative; display: flex; flex-wrap: wrap; align-content: start; justify-content: space-between; gap: 0 0.5rem;
  padding: 0.6rem 0.7rem; border: 1px solid var(--border); border-radius: var(--radius); background: var(--background);
  &:hover:enabled { border-color: var(--primary-text) }
  &[aria-pressed=true]:enabled { border-color: var(--primary-text); box-shadow: 0 0 0 1px var(--primary-text) }
}

/* This takes no room, since it can come and go during a drag, and the plan has to hold still. */
.badge { position: absolute; inset: -0.6rem auto auto 0.5rem; background: var(--background); box-shadow: 0 0 0 1px var(--border) }
svg { width: 100%; height: clamp(2.5rem, min(10vh, 12vw), 6.5rem); margin-bottom: 0.45rem }
polygon { fill: var(--shingle) }
.way { fill: var(--walkway) }
.glass { fill: light-dark(#23488a, #7ba4ea) }

@media (max-width: 620px) { .offer { padding-inline: 0.4rem; span { font-size: 0.7rem } } }
