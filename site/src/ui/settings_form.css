section { gap: 0.35rem }
h2 { margin-bottom: 0.2rem }
label { margin: 0; font-weight: 400 }
label:has([role=switch]) { margin-top: 0.4rem }
.setting {
  display: flex; flex-direction: row; align-items: center; gap: 0.3rem;
  span:first-child { flex: 1 }
  span:last-child { width: 0.8rem }
  :global(input) { width: 3.9rem; min-width: 0; padding-inline: 0.5rem 0.15rem }
  :global(input[placeholder]) { width: 5rem }
}
