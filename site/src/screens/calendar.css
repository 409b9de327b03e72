.months {
  display: grid;
  grid-template-columns: repeat(auto-fill, minmax(min(20rem, 100%), 1fr));
  gap: 1rem;
  margin-top: 2rem;
}

.month { display: grid; align-content: start; gap: 0.3rem; padding: 1rem; break-inside: avoid; overflow-wrap: anywhere }
.month > * { margin: 0 }
.month h2 { margin: 0 0 0.4rem; font-size: 1rem }
.month a { margin: 0; padding: 0.3rem 0.6rem; border-radius: 6px; color: inherit; text-decoration: none }
.month a:hover { background: var(--secondary) }
.month a[data-urgency] { background: var(--tone-soft); color: var(--tone-text); font-weight: 600 }
.month small { font-weight: 400 }
.when { white-space: nowrap }

.shutdown { display: grid; gap: 0.2rem; padding: 0.3rem; border: 1px solid var(--border); border-radius: 9px }
.shutdown p { margin: 0; padding: 0.1rem 0.3rem }
.shutdown strong { font-weight: 600 }
