/* A question's poll: how it stands, its returns and its result sheet. */
.poll {
  display: grid;
  grid-template-columns: minmax(0, 1fr);
  gap: 0.5rem;
  margin-top: 0.5rem;
  padding: 0.6rem 1.25rem;
  border: 1px solid var(--rule);
  border-radius: 12px;
  outline: none;
  background: var(--sheet);
  overflow-wrap: anywhere;
}

.poll > header { display: flex; flex-wrap: wrap; align-items: center; gap: 0.5rem }
.poll > header > :first-child { flex: 1 1 12rem }
.poll h3 { color: var(--in-person); font: 700 1.25rem / 1.3 var(--font-heading) }
.poll-rule { font-size: 0.8rem }
