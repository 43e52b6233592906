.faces {
  display: flex; flex-wrap: wrap; align-items: center; gap: 0 0.75rem; padding-inline: 1rem;
  border-bottom: 1px solid var(--border); background: var(--background);
  :global([role=tablist]) { max-width: 100%; margin: 0; border: 0; box-shadow: none }
}
.order { display: flex }
.job-total { margin-inline-start: auto; padding-block: 0.4rem; font-weight: 650; span { font-weight: 400 } }
.shape { width: 2.6rem; height: 1.4rem; fill: var(--muted-foreground); opacity: 0.6 }
