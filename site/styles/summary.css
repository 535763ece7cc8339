.summary {
  display: grid;
  grid-template-columns: minmax(0, 1fr);
  gap: 0.5rem;
  padding: 1rem 1.25rem;
  border: 1px solid var(--rule);
  border-radius: 12px;
  background: var(--sheet);
}

.summary header { display: flex; align-items: start; justify-content: space-between; gap: 1rem }
.summary h2 { font: 700 1.7rem / 1.2 var(--font-heading); overflow-wrap: anywhere }

.verdict { display: flex; flex-wrap: wrap; align-items: center; gap: 0 0.6rem }
.verdict strong { display: inline-flex; align-items: center; gap: 0.35rem; color: var(--met) }
.verdict.short strong { color: var(--unused) }

.seats {
  position: relative;
  display: grid;
  grid-auto-columns: minmax(0, 1fr);
  grid-auto-flow: column;
  height: 1.6rem;
  margin-top: 0.75rem;
}

.seat {
  margin: 0 2px;
  border-radius: 7px 7px 3px 3px;
  background: var(--tone);
  transition: background 0.25s;
}

.seat.tone-unused {
  border: 1.5px dashed var(--tone);
  background: color-mix(in srgb, var(--tone) 8%, transparent);
}

.crowded .seat { margin: 0; border: 0; border-radius: 0 }
.crowded .seat.tone-unused { background: color-mix(in srgb, var(--tone) 25%, var(--sheet)) }

.quorum-line {
  position: absolute;
  inset-block: -1.1rem -0.25rem;
  width: 2px;
  margin-left: -1px;
  background: var(--foreground);
  pointer-events: none;
  transition: left 0.25s;
}

.quorum-line span {
  position: absolute;
  right: 0.4rem;
  font-size: 0.72rem;
  font-weight: 600;
  line-height: 0.9rem;
  white-space: nowrap;
}

.quorum-line.early span { right: auto; left: 0.4rem }

.figures {
  display: flex;
  flex-wrap: wrap;
  justify-content: space-between;
  gap: 0.4rem 1.5rem;
  margin-top: 0.25rem;
}

.legend, .tally {
  display: flex;
  flex-wrap: wrap;
  align-items: center;
  gap: 0.25rem 0.8rem;
  margin: 0;
  padding: 0;
  font-size: 0.85rem;
  list-style: none;
}

.legend li, .tally li { margin: 0; white-space: nowrap }
.tally .choice { max-width: 15rem }
.tally::before { content: "Instructions"; color: var(--muted-foreground) }

.legend li::before {
  content: "";
  display: inline-block;
  width: 0.7rem;
  height: 0.7rem;
  margin-right: 0.35rem;
  border-radius: 3px;
  background: var(--tone);
}

.legend .tone-unused::before { border: 1.5px dashed var(--tone); background: none }
