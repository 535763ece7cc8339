/* The voting cards, the report on unused votes and the table of all the questions. */
.voting-cards {
  display: grid;
  grid-template-columns: repeat(auto-fill, minmax(min(18rem, 100%), 1fr));
  gap: 0.75rem;
}

.voting-card {
  display: flex;
  flex-direction: column;
  overflow: hidden;
  border: 1px solid var(--rule);
  border-top: 4px solid var(--in-person);
  border-radius: 8px;
  background: var(--sheet);
  overflow-wrap: anywhere;
  break-inside: avoid;
}

.voting-card header {
  display: flex;
  align-items: center;
  justify-content: space-between;
  gap: 0.75rem;
  padding: 0.7rem 0.9rem;
  border-bottom: 1px dashed var(--rule);
}

.voting-card h3 { font: 700 1.3rem / 1.35 var(--font-heading) }

.voting-card small, .unused small {
  color: var(--muted-foreground);
  font-size: 0.75rem;
  font-weight: 400;
}

.total {
  display: grid;
  flex: none;
  place-content: center;
  min-width: 3.6rem;
  aspect-ratio: 1;
  border: 4px double var(--in-person);
  border-radius: 50%;
  color: var(--in-person);
  font-size: 0.68rem;
  line-height: 1;
  text-align: center;
}

.total b { font: 700 1.6rem / 1 var(--font-heading) }
.voting-card ul { flex: 1; margin: 0; padding: 0.5rem 0.9rem; list-style: none }

.voting-card li {
  display: flex;
  align-items: center;
  justify-content: space-between;
  gap: 0.5rem;
  margin: 0;
  padding: 0.15rem 0;
}

.voting-card .choice { flex: none }
.voting-card .notice { padding: 0 0.9rem 0.5rem; color: var(--unused); font-size: 0.8rem }

.voting-card footer {
  display: flex;
  flex-wrap: wrap;
  gap: 0.25rem 0.8rem;
  padding: 0.45rem 0.9rem;
  border-top: 1px dashed var(--rule);
}

.voting-card footer:has(button) { align-items: center }
.voting-card footer button { margin-inline-start: auto }

.unused {
  padding: 0 1.25rem;
  border: 1px solid var(--rule);
  border-radius: 12px;
  background: var(--sheet);
}

.unused section { padding: 0.85rem 0 }
.unused section + section { border-top: 1px solid var(--rule) }
.unused h3 { color: var(--unused); break-after: avoid }
.unused dl { display: block; margin: 0 }

.unused dl > div {
  display: flex;
  flex-wrap: wrap;
  gap: 0 1rem;
  margin-top: 0.45rem;
  break-inside: avoid;
}

.unused dt { flex: 0 1 10rem; color: inherit; font-weight: 700; line-height: 1.3 }
.unused dt small { display: block }
.unused dd { flex: 1 1 16rem; margin: 0; overflow-wrap: anywhere }

.register {
  --row-background: var(--sheet);
  margin-bottom: 0.75rem;
  padding: 0.25rem 1rem;
  border: 1px solid var(--rule);
  border-radius: 12px;
  background: var(--sheet);
}

.register .member-link { font-weight: 600; white-space: nowrap }
.register .outcome { color: var(--tone); font-size: 0.85rem }
.register .outcome + .choice { display: block; width: fit-content }
