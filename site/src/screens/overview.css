.banks {
  display: grid;
  grid-template-columns: repeat(auto-fill, minmax(min(16rem, 100%), 1fr));
  gap: 1rem;
  padding: 0;
  list-style: none;
}

.bank { position: relative; display: grid; align-content: start; gap: 0.6rem; margin: 0; padding: 1rem; overflow-wrap: anywhere }
.bank h2 { margin: 0; font-size: 1rem }
.bank h2 a { color: inherit; text-decoration: none }
.bank h2 a::after { content: ""; position: absolute; inset: 0 }
.bank:hover { border-color: var(--tone) }
.bank p { margin: 0 }
.pressure strong { font-size: 1.5rem; font-weight: 600; line-height: 1 }
.advice { display: grid }
.advice strong { color: var(--tone-text); font-weight: 600 }
