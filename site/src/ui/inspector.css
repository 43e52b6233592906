.inspector {
  grid-template-columns: 1fr 1fr; align-items: end; outline: none;
  > h2, header { grid-column: 1 / -1; display: flex; justify-content: space-between }
  :global(label) { gap: 0.15rem; margin: 0; font-size: 0.8rem; font-weight: 400 }
  :global(input), select { width: 100%; min-width: 0 }
}
