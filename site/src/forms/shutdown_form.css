.bank-fields { display: grid; gap: 0.5rem; min-width: 0; margin: 0; padding: 0.75rem; border: 1px solid var(--border); border-radius: var(--radius) }
.bank-fields > label { font-weight: 600; overflow-wrap: anywhere }
.bank-fields select { width: 100%; min-width: 0 }
.alert { margin: 0; overflow-wrap: anywhere }
