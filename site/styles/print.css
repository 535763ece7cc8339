/* Paper gets just the open tab under the question's summary. The cards each carry their own heading. */
@media print {
  body { background: none }
  .desk { display: block; min-height: 0; padding: 0; print-color-adjust: exact }

  .setup, .inspector, .poll, .toolbar, .commands, .results > [role=tablist], .summary button {
    display: none;
  }

  .desk:has(.voting-cards) :is(.masthead, .summary) { display: none }
  .voting-cards { grid-template-columns: 1fr 1fr }
  .voting-card { border-color: var(--in-person) }
}
