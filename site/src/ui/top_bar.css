.top {
  display: flex; flex-wrap: wrap; align-items: center; gap: 0.5rem;
  padding: 0.5rem 1rem; border-bottom: 1px solid var(--border);
}
h1 {
  display: flex; align-items: center; gap: 0.5rem; margin-inline-end: auto; font-size: 1.1rem;
  :global(svg) { color: #e8900c; font-size: 1.4rem }
}
.segmented { margin-inline-end: auto }

@media print { .top { display: none } }
