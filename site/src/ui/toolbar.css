.tools {
  display: grid; grid-template-columns: repeat(8, 4.4rem); align-self: center; gap: 2px;
  margin: 0.75rem 0.5rem 0.4rem; padding: 3px; border: 1px solid var(--border); border-radius: 12px;
  background: var(--background); box-shadow: 0 2px 8px #0000000f;
  @media (max-width: 620px) { grid-template-columns: repeat(4, 4.4rem) }
}
button {
  display: grid; justify-items: center; gap: 0.15rem; padding: 0.4rem 0 0.25rem; border-radius: 9px; font-size: 0.78rem;
  :global(svg) { font-size: 1.15rem; color: var(--tint) }
  &:hover { background: var(--muted) }
  &[aria-pressed=true] { --tint: inherit; background: var(--primary); color: var(--primary-foreground) }
}
.tool-chimney { --tint: #c25a41 }
.tool-skylight { --tint: #3c8db8 }
.tool-shade { --tint: var(--shade) }
.tool-walkway { --tint: var(--walkway-ink) }
.hint { padding-inline: 1rem; text-align: center; @media (max-width: 620px) { min-height: 2lh } }
