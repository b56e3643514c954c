.remedy { padding: 0.4rem 0.6rem; border-radius: 10px; background: var(--muted); font-size: 0.875rem }
