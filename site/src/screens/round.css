.which-filter { display: flex; flex-flow: row wrap; gap: 0 1.25rem; margin: 0; padding: 0; border: 0 }

/* Each answer is tall enough for a thumb. */
.which-filter label { align-content: center; min-height: 2.75rem; margin: 0; font-weight: 400; white-space: nowrap }
