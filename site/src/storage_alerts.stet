// The alerts about what's saved. One about text that can't be read shows that text, so that she can
// make out what it said and enter it again.
import router
import ./logbook
import ./piece
import ./slip_store

pub view StorageAlerts() {
  if slip_store.is_unsaved or piece.is_unsaved { <Unsaved/> }
  <UnreadableSlips/>
  <UnreadableWall/>
}

// The storage's own notice has announced the failure. This stays until the save works.
view Unsaved() {
  task guard_what_is_unsaved {
    await router.ask_before_leaving("Your latest changes aren’t saved. Go on anyway?")
  }

  <div class="unsaved tone-cracked">
    <p>
      <strong>"Your latest changes aren’t saved."</strong>
      " They’ll be lost when this tab is closed or reloaded."
    </p>
    <button
      class="small"
      on.click={
        slip_store.save_again()
        piece.save_again()
      }
    >
      "Save again"
    </button>
  </div>
}

view UnreadableSlips() {
  if logbook.has_unreadable {
    <div class="unreadable tone-cracked">
      <p role="alert">
        <strong>
          "{slip_store.unreadable.size.with_noun("saved entry", "saved entries")} among your slips can’t be read."
        </strong>
        " The warnings and facets leave out what can’t be read, so they may miss a crack or a stain."
      </p>
      <details>
        <summary>"Show what was saved"</summary>
        <ul>
          for position, entry in slip_store.unreadable key (position, entry) {
            <li>
              <code>{entry}</code>
              <button
                class="small"
                aria-label="Throw away unreadable entry {position + 1}"
                on.click={logbook.throw_away(:unreadable(entry))}
              >
                "Throw away"
              </button>
            </li>
          }
        </ul>
      </details>
    </div>
  }
}

view UnreadableWall() {
  if piece.unreadable is some(text) {
    <div class="unreadable tone-cracked">
      <p role="alert">
        <strong>"Part of the saved wall can’t be read."</strong>
        " Layers may be missing, and their warnings with them."
      </p>
      <details>
        <summary>"Show the wall that was saved"</summary>
        <ul>
          <li>
            <code>{text}</code>
            <button
              class="small"
              aria-label="Throw away the unreadable wall"
              on.click={piece.throw_away_unreadable()}
            >
              "Throw away"
            </button>
          </li>
        </ul>
      </details>
    </div>
  }
}
