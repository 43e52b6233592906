.top {
  display: flex; flex-wrap: wrap; align-items: center; gap: 0.5rem;
  padding: 0.5rem 1rem; border-bottom: 1px solid var(--border);
}
h1 {
  display: flex; align-items: center; gap: 0.5rem; margin-inline-end: auto; font-size: 1.1rem;
  :global(svg) { color: #e8900c; font-size: 1.4rem }
}
.segmented { margin-inline-end: auto }

.files { display: flex }

/* On a phone, the file buttons go beside the title, as bare icons. */
@media (max-width: 620px) {
  .top { gap: 0.25rem 0 }
  h1 { order: -2; width: 55% }
  .files { order: -1; :global(button:has(> svg)) { gap: 0; padding: 0.55rem; font-size: 0 } :global(svg) { font-size: 1rem } }
}

@media print { .top { display: none } }
