.standing {
  display: flex; align-items: center; justify-content: center; gap: 0.5rem; padding: 0.5rem 0.6rem;
  color: var(--walkway-ink); background: color-mix(in srgb, currentColor 10%, transparent);
  font-weight: 700; print-color-adjust: exact;
}
.short { color: white; background: #b9281c }
