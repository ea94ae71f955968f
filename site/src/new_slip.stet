// A blank slip, for a test that she has fired herself.
import locale
import router
import widgets/dialog
import ./bars { Bar }
import ./logbook
import ./marks { SlipTile }
import ./slips { Slip }

const parting_question = "Throw away this half-written slip?"

// This is an AlertDialog so that a stray click outside doesn't lose what she has written.
pub view NewSlip(bar: Bar, suggested: Bar? = none, on.close) {
  var today = locale.local_date(Clock.now())
  var day = @today
  var partner = suggested
  var moved_alike = false
  var darkened = false
  var cracked = false
  var note = ""
  live is_begun = @partner != suggested
    or @day != @today
    or @moved_alike
    or @darkened
    or @cracked
    or not @note.is_blank()

  task guard_what_is_written {
    run while @is_begun

    await router.ask_before_leaving(parting_question)
  }

  // Escape is easily pressed once too often, as in closing the list of bars.
  action ask_to_close() {
    skip if running

    may_close = not @is_begun
      or await dialog.confirm(
        parting_question,
        accept: "Throw it away",
        decline: "Keep writing",
        is_destructive: true,
      )
    if may_close { await on.close() }
  }

  fn submit() {
    second = @partner else return
    fired = @day else return
    logbook.file(Slip {
      first: bar,
      second,
      day: fired,
      moved_alike: @moved_alike,
      darkened: @darkened,
      cracked: @cracked,
      note: @note.trim(),
    })

    on.close()
  }

  <dialog.AlertDialog class="new-slip" aria-label="New test slip" on.close={ask_to_close()}>
    <form on.submit={submit()}>
      <header>
        <div>
          <span class="typed">"New test slip"</span><h2 class="handwriting">{bar.title}</h2>
        </div>
        <SlipTile
          first={bar}
          second={@partner else :clear}
          darkened={@darkened}
          cracked={@cracked}
        />
      </header>
      // Enter here or on a box would file a clean test before she had said what happened.
      <div class="pair" on.keydown.enter={event.prevent_default()}>
        <label>
          "Melted with"
          <select required value={edit @partner}>
            <option value="">"Choose a bar"</option>
            for other in Bar.all.sorted_by(it => it.title) if other != bar {
              <option value={other.name}>{other.title}</option>
            }
          </select>
        </label>
        <label>
          "Fired on" <input type="date" required max={@today?.text()} value={edit @day}/>
        </label>
      </div>
      <fieldset on.keydown.enter={event.prevent_default()}>
        <legend>"What happened? A blank box means no."</legend>
        <label>
          <input type="checkbox" class="tick-box" checked={edit @moved_alike}/>"They moved alike"
        </label>
        <label>
          <input type="checkbox" class="tick-box" checked={edit @darkened}/>
          "They darkened where they touched"
        </label>
        <label><input type="checkbox" class="tick-box" checked={edit @cracked}/>"It cracked"</label>
      </fieldset>
      <label>"Anything to remember" <input class="handwriting" value={edit @note}/></label>
      <footer>
        <button type="button" class="ghost" on.click={on.close()}>"Cancel"</button>
        <button class="primary">"File the slip"</button>
      </footer>
    </form>
  </dialog.AlertDialog>
}
