// The alerts about what's saved. One about text that can't be read shows that text, so that she can
// make out what it said and enter it again.
import router
import ./logbook
import ./piece
import ./slip_store

pub view StorageAlerts() {
  if slip_store.is_unsaved or piece.is_unsaved { <Unsaved/> }
  if logbook.has_unreadable { <UnreadableSlips/> }
  if piece.unreadable is some(text) { <UnreadableWall text={text}/> }
}

// The storage's own notice has announced the failure. This stays until the save works.
view Unsaved() {
  task guard_what_is_unsaved {
    await router.ask_before_leaving("Your latest changes aren’t saved. Go on anyway?")
  }

  <div class="unsaved tone-cracked">
    <p>
      <strong>"Your latest changes aren’t saved."</strong>
      " They’ll be lost when this tab is closed or reloaded."
    </p>
    <button
      class="small"
      on.click={
        slip_store.save_again()
        piece.save_again()
      }
    >
      "Save again"
    </button>
  </div>
}

view UnreadableSlips() {
  live count = slip_store.unreadable.size.with_noun("saved entry", "saved entries")

  <Unreadable
    headline="{@count} among your slips can’t be read."
    risk="The warnings and facets leave out what can’t be read, so they may miss a crack or a stain."
    opener="Show what was saved"
  >
    for position, entry in slip_store.unreadable key (position, entry) {
      <SavedText
        text={entry}
        name="unreadable entry {position + 1}"
        on.throw_away={logbook.throw_away(:unreadable(entry))}
      />
    }
  </Unreadable>
}

view UnreadableWall(text: Str) {
  <Unreadable
    headline="Part of the saved wall can’t be read."
    risk="Layers may be missing, and their warnings with them."
    opener="Show the wall that was saved"
  >
    <SavedText
      text={text}
      name="the unreadable wall"
      on.throw_away={piece.throw_away_unreadable()}
    />
  </Unreadable>
}

view Unreadable(headline: Str, risk: Str, opener: Str, children: view()) {
  <div class="unreadable tone-cracked">
    <p role="alert"><strong>{headline}</strong>" {risk}"</p>
    <details>
      <summary>{opener}</summary>
      <ul>children()</ul>
    </details>
  </div>
}

view SavedText(text: Str, name: Str, on.throw_away) {
  <li>
    <code>{text}</code>
    <button class="small" aria-label="Throw away {name}" on.click={on.throw_away()}>
      "Throw away"
    </button>
  </li>
}
