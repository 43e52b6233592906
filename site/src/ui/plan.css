#plan {
  position: absolute; inset: 0; width: 100%; height: 100%; touch-action: none; outline-offset: -4px;

  /* Panels come and go during a drag, so the pointer must never be on one of them. */
  > :global(*) { pointer-events: none }
}
.painting { cursor: crosshair }
.can-grab { cursor: grab }
