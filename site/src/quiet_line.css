.quiet-line { color: var(--quiet); font-size: 1.15rem; line-height: 1.3; }
