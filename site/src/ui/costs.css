.costs { margin-inline: -0.5rem; padding: 0; list-style: none; li { margin: 0 } }
.cost {
  display: grid; grid-template-columns: 1fr auto; gap: 0.2rem; width: 100%;
  padding: 0.35rem 0.5rem 0.5rem; border-radius: var(--radius); text-align: start;
  &:hover, &[aria-pressed=true] { background: var(--muted) }
}
.price { color: var(--muted-foreground) }
.track {
  grid-column: 1 / -1; height: 5px; border-radius: 3px; background: var(--border);
  span { display: block; height: 100%; border-radius: inherit; background: #e0a232; transition: width 0.25s }
}
.cost.costliest { font-weight: 650; .price { color: var(--alarm) } .track span { background: var(--alarm) } }

.cost-tag {
  rect { fill: #fff3d6; stroke: #9a6a0c }
  text { fill: #563a02; font-size: 16px; font-weight: 700 }
  &.costliest { rect { fill: #c42f21; stroke: white } text { fill: white } }
}

/* A long list scrolls by itself, so that the measurements below it stay in sight. */
@media (min-width: 1000px) {
  .ranking { flex: 1; align-content: start; min-height: 8rem; overflow-y: auto }
}
