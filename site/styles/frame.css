body { background: var(--paper) }
h1, h2, h3, p { margin: 0 }

.desk {
  display: grid;
  grid-template: "masthead masthead masthead" auto "setup main inspector" 1fr / 15rem minmax(0, 1fr) 22rem;
  gap: 0 1rem;
  max-width: 100rem;
  min-height: 100dvh;
  margin: 0 auto;
  padding: 0 1.25rem 1.25rem;
}

.desk > main { grid-area: main; min-width: 0 }
.desk > main > .alert { margin-bottom: 0.75rem }
.desk [role=tabpanel] { margin: 0; padding: 0 }

.postdated { display: grid; gap: 0.25rem }
.postdated ul { display: flex; flex-wrap: wrap; gap: 0 1rem; margin: 0; padding: 0; list-style: none }
.postdated .member-link { font-weight: 600; text-decoration: underline }

/* A whole pasted roll can have the same slip. */
@media screen {
  .postdated ul { max-height: 7rem; overflow-y: auto }
}

.masthead {
  grid-area: masthead;
  display: flex;
  align-items: center;
  gap: 0.5rem 1rem;
  min-height: 3.75rem;
}

.masthead h1 {
  display: flex;
  flex: none;
  align-items: center;
  gap: 0.5rem;
  color: var(--in-person);
  font-size: 1.35rem;
}

.eyebrow {
  color: var(--muted-foreground);
  font: 600 0.72rem var(--font-sans);
  letter-spacing: 0.08em;
  text-transform: uppercase;
}

.society {
  flex: 1;
  min-width: 0;
  max-width: 28rem;
  border-color: transparent;
  background: none;
  box-shadow: none;
  font-size: 1rem;
  text-overflow: ellipsis;
}

.society:hover, .society:focus { border-color: var(--input); background: var(--sheet) }
.commands { display: flex; gap: 0.25rem; margin-inline-start: auto }
.tagline { display: none; color: var(--muted-foreground) }

.editor { width: min(30rem, 100vw - 2rem) }
.editor h2 { margin-bottom: 0.75rem; font: 700 1.35rem var(--font-heading) }
.editor textarea { min-height: 9rem; max-height: 40dvh }
.editor footer .danger { margin-inline-end: auto }
.choices { display: grid; gap: 0.4rem }
.choices small { align-self: center; color: var(--muted-foreground); white-space: nowrap }
.choices > button, .agenda > button { justify-self: start }

/* A question may name hundreds of members, and its title has to stay in sight. */
dialog.confirm p { max-height: 50dvh; overflow-y: auto }

.holder-question { overflow-wrap: anywhere }
.holder-question h2, .conflict h2 { outline: none }
.conflict > button { margin-top: 0.75rem }

.holder-question .answer {
  display: grid;
  gap: 0.6rem;
  margin-top: 1rem;
  padding-top: 1rem;
  border-top: 1px solid var(--rule);
}

.holder-question .answer > button { justify-self: start }
.holder-question ul { display: grid; gap: 0.3rem; margin: 0; padding: 0 }
.holder-question li { display: flex; align-items: baseline; justify-content: space-between; gap: 0.5rem }

.results { display: grid; grid-template-columns: minmax(0, 1fr); gap: 0.75rem; margin-top: 0.5rem }
.results > [role=tablist] { overflow-x: auto }

.toolbar {
  display: flex;
  flex-wrap: wrap;
  align-items: center;
  gap: 0.5rem;
  margin-bottom: 0.75rem;
}

.toolbar > p { flex: 1 1 14rem; color: var(--muted-foreground) }
.footnote { margin-top: 0.75rem; color: var(--muted-foreground) }

.member-link {
  color: inherit;
  font: inherit;
  text-align: start;
  text-decoration: none;
  white-space: normal;
  overflow-wrap: anywhere;
}

.member-link:hover { text-decoration: underline }

/* Toasts go under the rules, where they cover neither the ticks nor the member being edited. */
.toasts { --toasts-inset: auto auto 1rem 1rem; max-width: 16rem }
