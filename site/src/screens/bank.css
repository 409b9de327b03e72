.verdict {
  display: flex;
  align-items: center;
  gap: 1.1rem;
  margin-bottom: 1.75rem;
  padding: 1rem;
  border-radius: calc(var(--radius) * 1.5);
  background: var(--tone-soft);
}

.verdict h2 { margin: 0; font-size: 1.3rem; color: var(--tone-text) }
.verdict p { margin: 0 }
.verdict .others, .verdict .still-closed { margin-top: 0.4rem; overflow-wrap: anywhere }
.verdict .row { margin-bottom: 0.2rem }
.verdict :global(.badge) { --tone-soft: var(--background); background: var(--background) }

.week-number {
  flex: none;
  width: 4.25rem;
  padding-block: 0.6rem;
  border-top: 5px solid var(--tone);
  border-radius: 6px;
  background: var(--background);
  font-size: 1.75rem;
  font-weight: 600;
  line-height: 1.1;
  text-align: center;
}

.week-number small { display: block; font-size: 0.75rem; font-weight: 400 }

.charts { display: grid; gap: 2.5rem }
.charts section { min-width: 0; align-content: start }

@media (min-width: 60rem) {
  .charts:has(section + section) { grid-template-columns: 5fr 3fr }
  .clogging { --plot-height: 23rem }
}
