@import "stet/look";

@palette { color: #0f766e }

:root {
  --radius: 10px;
  --electricity: light-dark(#d98a12, #f0b04a);
  --changes: light-dark(#4c6fd0, #8aa6f5);
}

main.flow > .stats { margin-bottom: 2rem }
.brand img { width: 1.6rem; height: 1.6rem }

/* Whatever stands for a change takes its color from how urgent that is. */
[data-urgency] { --tone: var(--chart-1); --tone-text: var(--primary-text); --tone-soft: var(--selected) }
[data-urgency=overdue] { --tone: var(--destructive); --tone-text: var(--destructive); --tone-soft: var(--destructive-soft) }
[data-urgency=this_week] { --tone: var(--warning-mark); --tone-text: var(--warning); --tone-soft: var(--warning-soft) }

.badge[data-urgency]:not([data-urgency=later]) { color: var(--tone-text); background: var(--tone-soft) }

.spread { display: flex; justify-content: space-between; align-items: baseline; gap: 0.5rem }

.legend {
  display: flex;
  flex-wrap: wrap;
  gap: 0.25rem 1.1rem;
  padding: 0;
  list-style: none;
  font-size: 0.8rem;
  color: var(--muted-foreground);
  print-color-adjust: exact;
}

.legend li { display: flex; align-items: center; gap: 0.4rem; margin: 0 }
.legend li::before { content: ""; width: 0.65rem; height: 0.65rem; border-radius: 50%; background: var(--key) }
.key-electricity { --key: var(--electricity) }
.key-changes { --key: var(--changes) }

dialog.roomy { width: min(44rem, 100% - 2rem); max-width: none }

dialog h2 { overflow-wrap: anywhere }

.form-field { display: grid; gap: 0.2rem }
.form-field select { width: 100%; min-width: 0 }
.form-field .field-error { margin: 0 }
.pair { display: grid; grid-template-columns: repeat(auto-fit, minmax(10rem, 1fr)); align-items: start; gap: 1rem }
.pair :is(input, select) { width: 100%; min-width: 0 }

/* Each screen has a style sheet of its own, beside its code. */
