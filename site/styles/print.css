/* Paper gets just the open tab under the question's summary. The cards and the result sheet carry
   their own headings. */
@media print {
  body { background: none }
  .desk { display: block; min-height: 0; padding: 0; print-color-adjust: exact }

  .setup, .inspector, .poll, .toolbar, .commands, .results > [role=tablist], .summary button {
    display: none;
  }

  .desk:has(.voting-cards) :is(.masthead, .summary) { display: none }
  .voting-card footer button { display: none }
  .desk:has(.result-sheet, .voting-cards.alone) :is(.masthead, .summary, .alert, .toasts) { display: none }
  .result-sheet { padding: 0; border: 0; background: none }
  .voting-cards { grid-template-columns: 1fr 1fr }
  .voting-card { border-color: var(--in-person) }
}
