/* A question's poll: how it stands, its returns and its result sheet. */
.poll {
  display: grid;
  grid-template-columns: minmax(0, 1fr);
  gap: 0.5rem;
  margin-top: 0.5rem;
  padding: 0.6rem 1.25rem;
  border: 1px solid var(--rule);
  border-radius: 12px;
  outline: none;
  background: var(--sheet);
  overflow-wrap: anywhere;
}

.poll > header { display: flex; flex-wrap: wrap; align-items: center; gap: 0.5rem }
.poll > header > :first-child { flex: 1 1 12rem }
.poll h3 { color: var(--in-person); font: 700 1.25rem / 1.3 var(--font-heading) }
.poll-rule { font-size: 0.8rem }

.totals { display: flex; flex-wrap: wrap; gap: 0.25rem 1rem; margin: 0; padding: 0; list-style: none }
.totals li { margin: 0 }
.totals b { font-size: 1.15rem }
.totals .choice { max-width: 15rem }

/* These sizes are fixed so that a return doesn't move the buttons from under the pointer. */
.cards-out { height: 2.8em; overflow-y: auto; font-size: 0.85rem; line-height: 1.4 }
.cards-out:not(.muted) { color: var(--unused) }
.returns table { table-layout: fixed }
.returns thead th:nth-child(1) { width: 32% }
.returns thead th:nth-child(2) { width: 24% }

.returns .holder { overflow-wrap: anywhere }
.returns .counts { display: flex; flex-wrap: wrap; align-items: center; gap: 0.15rem 0.5rem }
.returns .on-card { color: var(--muted-foreground); font-weight: 400 }
.returns .counts > span { white-space: nowrap }
.returns .out { color: var(--unused); font-weight: 600 }
.returns .controls { display: flex; flex-wrap: wrap; gap: 0.25rem; margin: 0; padding: 0.2rem 0; border: 0 }
.returns .controls button { height: auto; margin: 0; white-space: normal; overflow-wrap: anywhere }
.returns .admitted { height: auto; padding-inline: 0; white-space: normal; text-align: start; text-decoration: underline }
.returns [aria-pressed=true] { background: var(--in-person); color: var(--sheet) }

.return-form label { display: grid; grid-template-columns: minmax(0, 1fr) 5rem; align-items: center }
.return-form label .choice { max-width: 100%; font-size: 0.9rem }
.return-form label small { color: var(--muted-foreground); font-weight: 400 }
.return-form input { text-align: center }

.admission input { width: 100% }
.admission input, .admission .alert { margin-top: 0.75rem }
.agenda-late { white-space: nowrap }

.late {
  padding: 0 0.5em;
  border: 1px solid;
  border-radius: 1em;
  color: var(--in-person);
  font-size: 0.75rem;
  font-weight: 600;
  white-space: nowrap;
}

.result-sheet {
  display: grid;
  grid-template-columns: minmax(0, 1fr);
  gap: 0.75rem;
  padding: 1.5rem;
  border: 1px solid var(--rule);
  border-radius: 12px;
  background: var(--sheet);
  overflow-wrap: anywhere;
}

.result-sheet h3, .result-sheet .declared { font: 700 1.6rem / 1.3 var(--font-heading) }
.result-sheet .declared { padding-block: 0.5rem; border-block: 4px double var(--in-person); color: var(--in-person) }
.result-sheet h4 { margin: 0 0 0.25rem; break-after: avoid }
.result-sheet dl { display: block; margin: 0 }
.result-sheet dl > div { display: flex; justify-content: space-between; gap: 1rem; padding: 0.2rem 0; border-bottom: 1px dotted var(--rule) }
.result-sheet dt { color: inherit }
.result-sheet dd { flex: none; margin: 0; font-weight: 700 }
.result-sheet ul { margin: 0 }
.result-sheet footer { display: grid; grid-template-columns: 2fr 1fr; gap: 2rem; padding-top: 3rem; break-inside: avoid }
.result-sheet footer span { border-top: 1px solid; font-size: 0.85rem }
