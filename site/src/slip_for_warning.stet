// The slip that she writes from a warning that a pair has never been tried.
import ./bars { Bar }
import ./new_slip { NewSlip }

// The pair whose slip is open.
var recording: (Bar, Bar)? = none

pub fn record_a_test(inner: Bar, outer: Bar) { @recording = (inner, outer) }

// The page draws this apart from the panel, which goes into a drawer when a tablet is turned.
pub view SlipForWarning() {
  if @recording is some((inner, outer)) {
    <NewSlip bar={inner} suggested={outer} on.close={@recording = none}/>
  }
}
