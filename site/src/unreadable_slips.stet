// The alert about saved slips that can't be read. It shows their text, so that she can make out
// what they said and record it again.
import ./logbook

pub view UnreadableSlips() {
  if not logbook.unreadable.is_empty() {
    <div class="unreadable tone-cracked">
      <p role="alert">
        <strong>
          "{logbook.unreadable.size.with_noun("saved entry", "saved entries")} among your slips can’t be read."
        </strong>
        " The warnings and facets leave out what can’t be read, so they may miss a crack or a stain."
      </p>
      <details>
        <summary>"Show what was saved"</summary>
        <ul>
          for position, entry in logbook.unreadable key (position, entry) {
            <li>
              <code>{entry}</code>
              <button
                class="small"
                aria-label="Throw away unreadable entry {position + 1}"
                on.click={logbook.throw_away_unreadable(entry)}
              >
                "Throw away"
              </button>
            </li>
          }
        </ul>
      </details>
    </div>
  }
}
