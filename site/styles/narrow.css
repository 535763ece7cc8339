/* First the questions and rules move above the rest. */
@media screen and (width < 75rem) {
  .desk {
    grid-template: "masthead masthead" auto "setup setup" auto "main inspector" 1fr / minmax(0, 1fr) 22rem;
  }

  .setup { gap: 0.75rem; padding: 0 0 0.75rem }
  .agenda { grid-template-columns: 1fr auto; align-items: center; gap: 0.25rem }
  .agenda > button { grid-area: 1 / 2 }

  .agenda [role=tablist] {
    display: flex;
    flex-direction: row;
    grid-column: span 2;
    overflow-x: auto;
  }

  .agenda [role=tab] { flex: none; width: auto; max-width: 14rem }

  .limits {
    grid-template-columns: repeat(3, minmax(0, 1fr));
    align-items: start;
    gap: 0.4rem 1.5rem;
  }

  .limits h2 { grid-column: 1 / -1 }
  .limit { grid-template-columns: auto 1fr; margin: 0 }
}

/* Then the member's panel becomes a sheet, and a sentence takes the place of its guide. */
@media screen and (width < 60rem) {
  .desk { grid-template: "masthead" auto "setup" auto "main" 1fr / minmax(0, 1fr) }
  .masthead { flex-wrap: wrap; gap: 0.25rem 0.5rem; padding: 0.75rem 0 0.5rem }
  .tagline { display: block; flex-basis: 100% }
  .commands .word { display: none }
  .toasts { max-width: calc(100vw - 2rem) }
}

@media screen and (width < 42rem) {
  .desk { padding-inline: 0.75rem }
  .masthead h1 { flex-basis: 100% }

  .society {
    margin-inline-start: -0.25rem;
    padding-inline: 0.25rem;
    font-size: 0.9rem;
    font-weight: 600;
  }

  .commands { gap: 0 }
  .commands button { width: 2.2rem; min-width: 0; padding-inline: 0 }

  .limits { grid-template-columns: 1fr 1fr; gap: 0.6rem 1rem }
  .limit { grid-template-columns: minmax(0, 1fr) }
  .limit small { grid-column: auto; font-size: 0.7rem }
  .limit input { flex: 1; width: 2rem; min-width: 2rem }
  .limit .icon { width: 2.4rem }
  .limit:last-child { grid-column: span 2; grid-template-columns: auto auto 1fr }
  .limit .quorum-field input { flex: none; width: 3rem }

  .summary { padding: 0.85rem }
  .summary h2 { font-size: 1.4rem }
  .seat { margin: 0 1px; border-radius: 5px 5px 2px 2px }
  .finder { max-width: none }
  .results > [role=tablist] { flex-wrap: wrap; row-gap: 0 }

  .outline [role=treeitem] { --step: 1rem; --deepest: 6; min-height: 2.5rem }
  .member { gap: 0.35rem }
  .names-too, .leader { display: none }

  .member .outcome {
    width: 5.2rem;
    font-size: 0.72rem;
    line-height: 1.15;
    text-align: end;
    white-space: normal;
  }
}
