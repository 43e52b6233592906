.summary { gap: 0.25rem }
.headline {
  display: flex; align-items: baseline; justify-content: space-between;
  strong { font-size: 2rem; font-weight: 750; letter-spacing: -0.03em; line-height: 1.1 }
  span { font-size: 1.1rem; font-weight: 600; color: var(--primary-text) }
}
.verdict {
  display: grid; grid-template-columns: auto 1fr; gap: 0.6rem; align-items: center;
  margin-top: 0.5rem; padding: 0.55rem 0.7rem; border-radius: var(--radius); line-height: 1.35;
  background: color-mix(in srgb, currentColor 10%, transparent);
}
.passed { color: var(--walkway-ink) }
.failed { color: var(--alarm) }
.pinned { display: flex; justify-content: space-between; margin-top: 0.3rem }
