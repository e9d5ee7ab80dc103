.preview { margin: 0; padding: 0.5rem 0.75rem; border-radius: 4px; background: var(--manila); }
