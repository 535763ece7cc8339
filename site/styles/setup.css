/* The questions and the society's rules, down the side. */
.setup { grid-area: setup; display: grid; align-content: start; gap: 1.5rem; padding-top: 0.5rem }

@media screen and (width >= 75rem) {
  .setup {
    position: sticky;
    top: 0;
    align-self: start;
    max-height: 100dvh;
    margin-inline: -0.25rem;
    padding: 0.5rem 0.25rem;
    overflow-y: auto;
  }
}

.agenda, .limits { display: grid; gap: 0.6rem; min-width: 0 }

.agenda [role=tablist] { display: grid; gap: 0.25rem; border: 0; box-shadow: none }

.agenda [role=tab] {
  display: grid;
  grid-template-columns: auto minmax(0, 1fr);
  align-items: start;
  gap: 0.1rem 0.6rem;
  height: auto;
  margin: 0;
  padding: 0.6rem;
  border: 1px solid transparent;
  border-radius: var(--radius);
  box-shadow: none;
  color: var(--foreground);
  text-align: start;
  white-space: normal;
}

.agenda [role=tab]:hover { background: color-mix(in srgb, var(--sheet) 60%, transparent) }
.agenda [role=tab][aria-selected=true] { border-color: var(--rule); background: var(--sheet) }

.agenda-number {
  grid-row: span 2;
  width: 1.5rem;
  border-radius: 50%;
  background: var(--rule);
  font-size: 0.8rem;
  font-weight: 700;
  line-height: 1.5rem;
  text-align: center;
}

[aria-selected=true] > .agenda-number { background: var(--in-person); color: var(--sheet) }
.agenda-title { font-weight: 600; line-height: 1.3; overflow-wrap: anywhere }
.agenda-standing { color: var(--met); font-weight: 400 }
.agenda-standing.short { color: var(--unused); font-weight: 600 }
.agenda-poll { grid-column: 2; color: var(--in-person); font-weight: 700; overflow-wrap: anywhere }

.limit {
  display: grid;
  grid-template-columns: 1fr auto;
  align-items: center;
  gap: 0.2rem 0.5rem;
  margin-bottom: 0.3rem;
}

.limit label { font-weight: 600 }
.limit small { grid-column: span 2; color: var(--muted-foreground); line-height: 1.3 }
.limit input { width: 2.9rem; padding-inline: 0.2rem; font-weight: 600; text-align: center }
.stepper, .quorum-field { display: flex; gap: 0.2rem }
.quorum-field select { width: auto; field-sizing: content }
