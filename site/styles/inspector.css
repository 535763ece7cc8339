.inspector {
  grid-area: inspector;
  position: sticky;
  top: 0.75rem;
  align-self: start;
  max-height: calc(100dvh - 4.5rem);
  overflow-y: auto;
  padding: 1rem 1.1rem;
  border: 1px solid var(--rule);
  border-radius: 12px;
  background: var(--sheet);
}

.member-sheet { max-height: 88dvh; background: var(--sheet) }

.guide, .member-panel, .journey {
  display: grid;
  grid-template-columns: minmax(0, 1fr);
  gap: 0.75rem;
}

.guide h2 { font: 700 1.35rem / 1.3 var(--font-heading); overflow-wrap: anywhere }
.guide ul { display: grid; gap: 0.7rem; margin: 0.25rem 0; padding: 0 }
.guide li { display: grid; grid-template-columns: auto 1fr; gap: 0.6rem; margin: 0 }
.guide li svg { margin-top: 0.15rem; color: var(--by-proxy) }

.guide button, .remedy {
  height: auto;
  padding-block: 0.35rem;
  white-space: normal;
  overflow-wrap: anywhere;
}

.member-panel { gap: 0.5rem }
.member-panel > header { display: flex; align-items: center; margin: -0.35rem -0.5rem 0 }

.member-panel > header input {
  flex: 1;
  min-width: 0;
  padding-inline: 0.45rem;
  border-color: transparent;
  background: none;
  box-shadow: none;
  font: 700 1.35rem var(--font-heading);
  text-overflow: ellipsis;
}

.member-panel > header h2 {
  flex: 1;
  padding-inline: 0.5rem;
  font: 700 1.35rem var(--font-heading);
  overflow-wrap: anywhere;
}

.member-panel > header input:is(:hover, :focus) { border-color: var(--input) }

.form-fields {
  display: grid;
  grid-template-columns: auto minmax(0, 1fr);
  align-items: center;
  gap: 0.4rem 0.6rem;
}

.together { display: flex; gap: 0.3rem }
.together input { flex: 1 1 auto; width: auto; min-width: 0; padding-inline: 0.45rem }

.marks {
  display: grid;
  grid-template-columns: minmax(0, 1fr) auto;
  margin-inline: -0.4rem;
  font-size: 0.82rem;
}

.marks.with-form { grid-template-columns: minmax(0, 1fr) 2.6rem 3.8rem 6.6rem }

.marks > div {
  display: grid;
  grid-column: 1 / -1;
  grid-template-columns: subgrid;
  align-items: center;
  min-height: 2rem;
  padding: 0 0.4rem;
  border-radius: 6px;
}

.marks .current { background: var(--paper) }
.marks span:first-child { overflow: hidden; text-overflow: ellipsis; white-space: nowrap }
.marks input { justify-self: center; margin: 0 }

.marks select {
  height: 1.65rem;
  min-height: 0;
  padding-block: 0;
  padding-inline-start: 0.4rem;
  font-size: inherit;
  text-overflow: ellipsis;
}

.marks > .marks-heading {
  align-items: end;
  padding-bottom: 0.2rem;
  color: var(--muted-foreground);
  font-size: 0.7rem;
  line-height: 1.15;
}

.marks-heading span + span { text-align: center }

.journey { gap: 0.6rem; padding-top: 0.8rem; border-top: 1px solid var(--rule) }

/* A journey is drawn as a line with a stop for each member, which is filled if they're in the room. */
.journey ol { margin: 0; padding: 0; list-style: none }
.journey li { position: relative; margin: 0; padding-inline-start: 1.5rem; overflow-wrap: anywhere }
.journey li .link { font-weight: 700; white-space: normal; text-align: start }
.journey small, .handoff { color: var(--muted-foreground) }

.journey li::before {
  content: "";
  position: absolute;
  inset: 0.25rem auto auto 0;
  width: 0.85rem;
  height: 0.85rem;
  border: 2px solid var(--by-proxy);
  border-radius: 50%;
  box-sizing: border-box;
}

.journey li.present::before { border-color: var(--in-person); background: var(--in-person) }

.journey li:not(:last-child)::after {
  content: "";
  position: absolute;
  inset: 1.1rem auto -0.25rem calc(0.425rem - 1px);
  border-inline-start: 2px solid var(--by-proxy);
}

.journey li.past-limit:not(:last-child)::after { border-inline-start: 2px dashed var(--unused) }
.handoff { padding: 0.1rem 0 0.6rem; font-size: 0.8rem }
.handoff em { display: block; color: var(--unused); font-style: normal; font-weight: 600 }

.ending {
  padding: 0.6rem 0.75rem;
  border-radius: var(--radius);
  background: color-mix(in srgb, var(--tone) 9%, transparent);
  overflow-wrap: anywhere;
}

.ending strong { color: var(--tone) }

.remedies { display: flex; flex-wrap: wrap; gap: 0.3rem }
.remedies > small { flex-basis: 100% }

.remedy {
  display: block;
  min-height: 0;
  padding: 0.25rem 0.6rem;
  font-size: 0.82rem;
  text-align: start;
}

.remedy small { display: block; color: var(--unused) }
