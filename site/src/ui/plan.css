#plan {
  position: absolute; inset: 0; width: 100%; height: 100%; touch-action: none; outline: none;
  &:focus-visible { outline: 1px dotted var(--primary-text); outline-offset: -6px }

  /* Panels come and go during a drag, so the pointer must never be on one of them. */
  > :global(*) { pointer-events: none }
}
#plan:not(:focus-visible) .aim { display: none }
.painting { cursor: crosshair }
.can-grab { cursor: grab }

/* Labels shrink with the plan, which makes them too small to read on a phone. */
@media (max-width: 620px) {
  #plan :global(.edge-label) { font-size: 24px }
  #plan :global(:is(.cost-tag, .walkway-width) > *) { scale: 1.6 }
}
