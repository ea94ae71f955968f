// A blank slip, for a test that she has fired herself.
import locale
import router
import widgets/dialog
import ./bars { Bar }
import ./logbook
import ./marks { SlipTile }
import ./slip_draft { SlipDraft }

const parting_question = "Throw away this half-written slip?"

// This is an AlertDialog so that a stray click outside doesn't lose what she has written.
pub view NewSlip(bar: Bar, suggested: Bar? = none, on.close) {
  var today = locale.local_date(Clock.now())
  var draft = SlipDraft { partner: suggested, day: @today }
  var has_tried_to_file = false
  live is_begun = SlipDraft { ..@draft, note: @draft.note.trim() }
    != SlipDraft { partner: suggested, day: @today }

  task guard_what_is_written {
    run while @is_begun

    await router.ask_before_leaving(parting_question)
  }

  // Escape is easily pressed once too often, as in closing the list of bars.
  action ask_to_close() {
    skip if running

    may_close = not @is_begun
      or await dialog.confirm(
        parting_question,
        accept: "Throw it away",
        decline: "Keep writing",
        is_destructive: true,
      )
    if may_close { await on.close() }
  }

  fn submit() {
    slip = @draft.finished(bar) else {
      go_to_first_unanswered()
      return
    }

    logbook.file(:slip(slip))
    on.close()
  }

  // On a short screen, it may have scrolled out of sight.
  fn go_to_first_unanswered() {
    match @draft {
      SlipDraft { moved_alike: none, .. } => Window.focus("moved-alike")
      SlipDraft { darkened: none, .. } => Window.focus("darkened")
      SlipDraft { cracked: none, .. } => Window.focus("cracked")
      else => {}
    }
  }

  <dialog.AlertDialog class="new-slip" aria-label="New test slip" on.close={ask_to_close()}>
    <form on.submit={submit()}>
      <header>
        <div>
          <span class="typed">"New test slip"</span><h2 class="handwriting">{bar.title}</h2>
        </div>
        <SlipTile
          first={bar}
          second={@draft.partner else :clear}
          darkened={@draft.darkened == true}
          cracked={@draft.cracked == true}
        />
      </header>
      // Enter here or on a box would file the slip before she had finished it.
      <div class="pair" on.keydown.enter={event.prevent_default()}>
        <label>
          "Melted with"
          <select required value={edit @draft.partner}>
            <option value="">"Choose a bar"</option>
            for other in Bar.all.sorted_by(it => it.title) if other != bar {
              <option value={other.name}>{other.title}</option>
            }
          </select>
        </label>
        <label>
          "Fired on" <input type="date" required max={@today?.text()} value={edit @draft.day}/>
        </label>
      </div>
      <div on.keydown.enter={event.prevent_default()}>
        <YesOrNo
          id="moved-alike"
          question="Did they move alike?"
          answer={edit @draft.moved_alike}
          is_due={@has_tried_to_file}
        />
        <YesOrNo
          id="darkened"
          question="Did they darken where they touched?"
          answer={edit @draft.darkened}
          is_due={@has_tried_to_file}
        />
        <YesOrNo
          id="cracked"
          question="Did it crack?"
          answer={edit @draft.cracked}
          is_due={@has_tried_to_file}
        />
      </div>
      <label>"Anything to remember" <input class="handwriting" value={edit @draft.note}/></label>
      <footer>
        <button type="button" class="ghost" on.click={on.close()}>"Cancel"</button>
        // A form with no second bar or day is never submitted, but its button is still clicked.
        <button class="primary" on.click={@has_tried_to_file = true}>"File the slip"</button>
      </footer>
    </form>
  </dialog.AlertDialog>
}

view YesOrNo(id: HtmlName, question: Str, edit answer: Bool?, is_due: Bool) {
  live is_missing = is_due and @answer is none

  <div
    id={id}
    class="question"
    tabindex="-1"
    role="radiogroup"
    aria-label={question}
    aria-required="true"
    aria-invalid={@is_missing}
  >
    <div>
      <span>{question}</span>
      if @is_missing {
        <small class="tone-cracked" role="alert">"Needs a yes or a no."</small>
      }
    </div>
    for (word, meaning) in [("Yes", true), ("No", false)] key word {
      <label>
        <input
          type="radio"
          class="tick-box"
          name={id}
          aria-label="{question} {word}"
          checked={@answer == meaning}
          on.change={@answer = meaning}
        />
        {word}
      </label>
    }
  </div>
}
