.thread-key {
  gap: 0.25rem 1rem;
  min-height: 2rem;
  margin-top: 0;
  padding: 0;
  font-size: 0.85rem;
  list-style: none;
}

.thread-key li { display: flex; align-items: center; gap: 0.4rem; margin: 0 }
.thread-key li::before { content: ""; width: 1.4rem; border-top: 3px solid var(--choice) }
.thread-key .lost::before { border-top: 2px dashed var(--unused) }

.vote-map { border: 1px solid var(--rule); border-radius: 12px; background: var(--sheet) }
.vote-map svg[role=group] { display: block; width: 100%; height: auto; margin-bottom: 2.5rem }
.vote-map text { fill: var(--foreground); font-size: 12.5px; dominant-baseline: central }

.vote-map .heading {
  fill: var(--muted-foreground);
  font-size: 10.5px;
  font-weight: 600;
  letter-spacing: 0.08em;
  text-transform: uppercase;
  dominant-baseline: auto;
}

.vote-map .room { fill: color-mix(in srgb, var(--by-proxy) 13%, transparent) }
.vote-map .divide { stroke: var(--rule) }
.vote-map .dead-end { fill: var(--unused); font-size: 12px; font-weight: 600 }

.thread { fill: none; stroke: var(--choice); stroke-width: 3.5; transition: opacity 0.15s }
.thread.tone-unused { stroke: var(--unused); stroke-width: 2; stroke-dasharray: 5 3 }
.thread.tone-no_vote { stroke: var(--muted-foreground); stroke-width: 1; stroke-dasharray: 1 3 }
.thread.dimmed { opacity: 0.18 }

.box { cursor: pointer }
.box rect { fill: var(--sheet); stroke: var(--tone); stroke-width: 1.25 }

.box.tone-unused rect {
  fill: color-mix(in srgb, var(--unused) 7%, var(--sheet));
  stroke-dasharray: 4 2;
}

.box.present rect { fill: var(--tone) }
.box.present text { fill: var(--sheet); font-weight: 600 }
.box .cast { font-size: 14px; text-anchor: end }
.box .came-late { fill: var(--tone); font-weight: 700; text-anchor: end }
.box.selected rect { stroke: var(--foreground); stroke-width: 3; stroke-dasharray: none }
