// The lower half of a bar's form: its slips, and the bars that it has never met.
import fields
import icons { Icon }
import locale
import time
import extra/data_table
import widgets/tabs
import ./bars { Bar }
import ./marks { Dot, SlipTile, Tick }
import ./new_slip { NewSlip }
import ./opened
import ./piece
import ./logbook
import ./slips { Slip, never_tried_with }

type Half = tried | untried

data Pairing {
  number: Int,
  partner: Bar,
  title: Text,
  day: time.Date,
  moved_alike: Bool,
  darkened: Bool,
  cracked: Bool,
  note: Text,
}

Pairing is fields.Fields

// Those with a bar in the wall come first, and then the newest.
fn pairings_of(slips: [Slip], layers: [Bar], bar: Bar) -> List<Pairing> {
  var pairings = List<Pairing>()
  for number, slip in slips {
    partner = slip.partner_of(bar) else continue
    Slip { day, moved_alike, darkened, cracked, note, .. } = slip
    pairings.push(Pairing {
      number,
      partner,
      title: partner.title,
      day,
      moved_alike,
      darkened,
      cracked,
      note,
    })
  }

  pairings.sorted_by(it => (not layers.has(it.partner), -it.day.day_number()))
}

pub view Pairings(bar: Bar) {
  var half = Half.tried
  var is_recording = false
  live tried = pairings_of(logbook.slips, piece.layers, bar)
  live untried = never_tried_with(logbook.slips, bar)

  <div class="pairings-top">
    <tabs.Tabs
      id="pairings"
      aria-label="Pairings"
      items={Half.all}
      selected={@half}
      on.select={@half = value}
    >
      view label(it) {
        match it {
          :tried => "Past pairings ({@tried.size})"
          :untried => "Never tried ({@untried.size})"
        }
      }
    </tabs.Tabs>
    <button class="small" on.click={@is_recording = true}>
      <Icon name={icons.pencil}/>"Record a test"
    </button>
  </div>
  if @is_recording { <NewSlip bar={bar} on.close={@is_recording = false}/> }
  <tabs.Panel id="pairings">
    match @half {
      :tried => <PastPairings bar={bar} pairings={@tried}/>
      :untried => <Strangers bars={@untried}/>
    }
  </tabs.Panel>
}

view PastPairings(bar: Bar, pairings: List<Pairing>) {
  live columns = [
    data_table.column("title", "With", width: 180),
    data_table.column("day", "Fired", width: 105),
    data_table.column("moved_alike", "Moved alike", width: 108),
    data_table.column("darkened", "Darkened", width: 94),
    data_table.column("cracked", "Cracked", width: 86),
    data_table.column("note", "Note", sortable: false, cell_class: "wrap"),
  ]
  live table = data_table.table(pairings, it => "{it.number}", @columns, is_paged: false)

  <data_table.Table
    table={@table}
    label="Past pairings"
    class="past"
    empty="Nobody has tested this bar with anything yet."
  >
    view cell(pairing, field) {
      match field {
        "title" => <Partner bar={bar} pairing={pairing}/>
        "day" => "{locale.date(pairing.day)}"
        "moved_alike" => <Tick is_ticked={pairing.moved_alike}/>
        "darkened" => <Tick is_ticked={pairing.darkened}/>
        "cracked" => <Tick is_ticked={pairing.cracked}/>
        else => <Note pairing={pairing}/>
      }
    }
  </data_table.Table>
}

view Partner(bar: Bar, pairing: Pairing) {
  <button
    class="plain partner"
    aria-label="Go to {pairing.title}"
    on.click={opened.open(pairing.partner)}
  >
    <SlipTile
      first={bar}
      second={pairing.partner}
      darkened={pairing.darkened}
      cracked={pairing.cracked}
    />
    <span>
      <b>{pairing.title}</b>
      if piece.layers.has(pairing.partner) { <small class="pinned">"in the wall"</small> }
    </span>
  </button>
}

view Note(pairing: Pairing) {
  <span class="note">
    <span class="handwriting">{pairing.note}</span>
    if logbook.is_her_own(pairing.number) {
      // The next slip takes this one's number. The key gives it a new button, which ignores the
      // second half of a double click.
      <button
        key={logbook.slips.size}
        class="ghost icon small discard"
        aria-label="Throw away your slip with {pairing.title}"
        on.click={logbook.throw_away(:slip(logbook.slips[pairing.number]))}
      >
        <Icon name={icons.trash_2}/>
      </button>
    }
  </span>
}

view Strangers(bars: [Bar]) {
  <div class="strangers">
    for bar in bars {
      <button class="ghost small" aria-label="Go to {bar.title}" on.click={opened.open(bar)}>
        <Dot bar={bar}/>{bar.title}
      </button>
    }
  </div>
  if bars.is_empty() {
    <p class="handwriting">"It has been tried with every other bar."</p>
  }
}
