.reach {
  display: flex;
  align-items: center;
  gap: 0.4rem;
  color: var(--muted-foreground);
  font-weight: 400;
}

.reach select { width: auto }
.finder { flex: 1 1 7rem; max-width: 14rem; margin-inline-start: auto }
.finder input { width: 100% }

/* A row's last words may be all that tells it from another. */
.candidate { overflow-wrap: anywhere; white-space: normal }

.outline {
  border: 1px solid var(--rule);
  border-radius: 12px;
  background: var(--sheet);
  padding: 0.4rem;
}

/* Each level of nesting has a guide line, which hangs from its holder's arrow. The tree's arrow
   supplies 1rem of each step. Past the deepest level, rows stop moving in, to leave room for a name. */
.outline [role=treeitem] {
  --step: 1.5rem;
  --deepest: 12;
  --steps: min(var(--depth), var(--deepest));
  height: auto;
  min-height: 2rem;
  padding-inline-start: calc(var(--steps) * (var(--step) - 1rem) + 0.25rem);
  background-image: repeating-linear-gradient(to right, var(--rule) 0 1px, transparent 1px var(--step));
  background-position: 1.1rem 0;
  background-repeat: no-repeat;
  background-size: calc(var(--steps) * var(--step)) 100%;
}

.outline .tree-arrow { --depth: var(--steps) }

.member { display: flex; flex: 1; align-items: center; gap: 0.5rem; min-width: 0 }
.member input { flex: none; margin: 0 }

/* A name has the whole line if it needs that, and the rest goes below. */
.member .words {
  display: flex;
  flex: 1;
  flex-wrap: wrap;
  align-items: center;
  column-gap: inherit;
  min-width: 0;
  padding-block: 0.25rem;
  overflow-wrap: anywhere;
  white-space: normal;
}

.member:has(:checked) .name { font-weight: 700 }

.member.followed .name {
  text-decoration: underline 2px var(--by-proxy);
  text-underline-offset: 0.25em;
}

.names-too {
  display: inline-flex;
  align-items: center;
  gap: 0.2rem;
  color: var(--muted-foreground);
}

.holds {
  padding: 0 0.5em;
  border-radius: 1em;
  background: var(--in-person);
  color: var(--sheet);
  font-size: 0.75rem;
  font-weight: 600;
  line-height: 1.2rem;
  white-space: nowrap;
}

.leader { flex: 1; border-bottom: 1px dotted var(--rule) }
.member .choice { flex: none; overflow: hidden; text-overflow: ellipsis; white-space: nowrap }

.member .outcome {
  flex: none;
  max-width: 100%;
  margin-inline-start: auto;
  overflow: hidden;
  color: var(--tone);
  font-size: 0.85rem;
  text-overflow: ellipsis;
  white-space: nowrap;
}

.member.tone-unused .outcome { font-weight: 600 }
