.comparisons { display: grid; grid-template-columns: repeat(auto-fill, minmax(min(26rem, 100%), 1fr)); gap: 1rem }
article { display: grid; align-content: start; gap: 1rem; padding: 1.25rem }
article > * { margin: 0 }
h2 { margin: 0; font-size: 1.05rem }
h2 a { color: inherit; text-decoration: none }
h2 a:hover { text-decoration: underline }
.total { color: var(--primary-text) }
.finding { margin-top: -0.8rem; color: var(--muted-foreground) }
.saves { color: var(--primary-text); font-weight: 600 }
.offer { display: grid; gap: 0.3rem }
.parts { white-space: nowrap }
.bar { display: flex; gap: 2px; height: 0.85rem }
.bar span { border-radius: 3px; background-color: var(--key); print-color-adjust: exact }

.estimated span, .legend .key-estimated::before {
  background: color-mix(in srgb, var(--key) 25%, transparent);
  box-shadow: inset 0 0 0 1px var(--key);
}

.key-estimated { --key: var(--input) }
