// A button that adds a layer of clear. It shares a frame with that layer's warnings, so that they
// aren't taken for the wall's.
import ./facets { Candidate }
import ./logbook
import ./piece
import ./places { Gap, Place }
import ./tags { WarningTags }

pub view ClearButton(place: Place, warnings_id: HtmlName, children: view(), ...button) {
  live gap = Gap(piece.layers, place)
  live candidate = Candidate(logbook.slips, @gap, :clear)
  live has_warning = @candidate.readings.any(reading => not reading.is_quiet())

  <div class="forewarned" class.has-warning={@has_warning}>
    if @has_warning {
      <p class="lead-in">"If you add clear, the wall will warn:"</p>
    }
    <WarningTags id={warnings_id} candidate={@candidate}/>
    <button
      class="small"
      aria-describedby={warnings_id}
      disabled={not @gap.admits(:clear)}
      on.click={piece.put_clear_at(place)}
      ...
    >
      children()
    </button>
  </div>
}
