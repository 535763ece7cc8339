// The question of which copy to keep, when this tab couldn't save and another has saved since.
import widgets/dialog
import ../state/saving
import ./files { download_copy }

// Escape doesn't close this, since nothing can be saved until it's answered.
pub view ConflictQuestion() {
  <dialog.AlertDialog
    aria-label="Another tab has saved other work"
    class="editor conflict"
    on.close={}
  >
    // The focus starts here, so that a key that was meant for the page answers nothing.
    <h2 tabindex="-1" autofocus>"Another tab has saved other work"</h2>
    <p>
      "This tab has changes that it couldn’t save, and it hasn’t shown you what the other tab saved since. "
      "It saves nothing until you choose a copy. The one that you don’t keep is lost."
    </p>
    <button on.click={download_copy()}>"Download this tab’s copy"</button>
    <footer>
      <button on.click={saving.keep_this_copy()}>"Keep this tab’s copy"</button>
      <button on.click={saving.keep_other_copy()}>"Keep the other tab’s copy"</button>
    </footer>
  </dialog.AlertDialog>
}
