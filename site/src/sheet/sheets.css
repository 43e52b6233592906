@media screen {
  main {
    display: grid; grid-template-columns: minmax(0, 72rem); grid-auto-rows: max-content; justify-content: center; gap: 3rem;
    padding: 1rem 1.5rem 3rem; overflow-y: auto; background: var(--paper);
  }
}
.no-sheets { text-align: center }
.details {
  display: flex; flex-wrap: wrap; align-items: end; gap: 0.75rem; margin: 0 -0.75rem -1.25rem;
  label { flex: 0 1 16rem; margin: 0 }
  button { margin-inline-start: auto }
  @media print { display: none }
}
