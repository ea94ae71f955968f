// The studio's invented test history. A few slips are written by hand, and the rest are made up at
// build time from a little glass chemistry, so that the troubles run in families as real ones do.
// The chemistry is private to this file, and the page sees only the slips.
import random { Rng }
import time { Date }
import ./bars { Bar }
import ./slips { Slip }

pub const studio_slips: List<Slip> = fill_shoebox()

const written_by_hand: List<Slip> = [
  Slip {
    first: :canary,
    second: :cobalt,
    day: Date { year: 2021, month: 4, day: 17 },
    moved_alike: true,
    note: "The harbor bowls. A clean green where they overlap.",
  },
  Slip {
    first: :canary,
    second: :kingfisher,
    day: Date { year: 2022, month: 9, day: 3 },
    moved_alike: true,
    darkened: true,
    note: "Liver brown all along the join. Wants clear between.",
  },
  Slip {
    first: :canary,
    second: :delft,
    day: Date { year: 2020, month: 11, day: 21 },
    moved_alike: true,
    cracked: true,
    note: "Heard it go from across the room, nine days later.",
  },
  Slip {
    first: :delft,
    second: :canary,
    day: Date { year: 2024, month: 2, day: 10 },
    moved_alike: true,
    note: "A second try, and whole so far. I still don't trust it.",
  },
  Slip {
    first: :canary,
    second: :forget_me_not,
    day: Date { year: 2025, month: 5, day: 24 },
    moved_alike: true,
    note: "Lovely. Go easy on the reheats, or the blue washes out.",
  },
]

// Sulfur turns dark against copper, lead and silver.
const with_sulfur: List<Bar> = [
  :pillar_box, :rosehip, :ember, :marmalade, :persimmon, :apricot, :marigold, :canary, :lemon_curd,
  :saffron, :mustard, :pistachio, :flamingo, :biscuit, :ivory,
]

const with_metal: List<Bar> = [
  :oxblood, :foxtail, :straw, :beetle, :jade, :verdigris, :lagoon, :robins_egg, :kingfisher,
  :moonlight, :glacier, :heliotrope, :starling, :gold_ruby, :rhubarb, :tortoise, :pewter,
]

// Glasses crack if they shrink by different amounts as they cool. Clear is at 0.
table shrinkage(bar: Bar) -> Int {
  :spruce => -3
  :delft or :midnight or :enamel or :ember or :shell or :mallard => -2
  :moss or :damson or :cocoa or :mustard or :pewter or :amethyst => -1
  :canary or :marigold or :peony or :lagoon or :wisteria or :rosehip or :ivory => 1
  :absinthe or :robins_egg or :oxblood or :starling => 2
  else    => 0
}

// These are in so many pieces that they've met most of the others.
const favorites: List<Bar> = [
  :canary, :cobalt, :kingfisher, :enamel, :lampblack, :gold_ruby, :pillar_box, :lagoon, :ivory,
  :bottle,
]

// These have only just been delivered, and haven't been tried with anything.
const new_arrivals: List<Bar> = [:thunderhead, :primrose]

const first_day = Date { year: 2019, month: 1, day: 7 }
const days_of_testing = 2800

fn fill_shoebox() -> List<Slip> {
  var rng = random.new(96)
  var box = copy written_by_hand
  for at, first in Bar.all {
    for second in Bar.all[at + 1..] {
      if written_by_hand.any(slip => slip.is_for(first, second)) { continue }
      if rng.below(100) < percent_tried(first, second) { box.push(fire(first, second, edit rng)) }
    }
  }

  box.sorted_by(slip => slip.day)
}

fn percent_tried(first: Bar, second: Bar) -> Int {
  if new_arrivals.has(first) or new_arrivals.has(second) { return 0 }
  if first == :clear or second == :clear { return 100 }
  match [first, second].count(bar => favorites.has(bar)) {
    2 => 100
    1 => 75
    else => 35
  }
}

fn fire(first: Bar, second: Bar, edit rng: Rng) -> Slip {
  slip = Slip {
    first,
    second,
    day: Date.from_day_number(first_day.day_number() + rng.below(days_of_testing)),
    moved_alike: (Int(first.stiffness) - Int(second.stiffness)).abs() <= 1,
    darkened: [first, second].any(bar => with_sulfur.has(bar))
      and [first, second].any(bar => with_metal.has(bar)),
    cracked: (shrinkage(first) - shrinkage(second)).abs() >= 3,
  }

  notes = likely_notes(slip)
  Slip { ..slip, note: notes[rng.below(notes.size)] }
}

fn likely_notes(slip: Slip) -> List<Text> {
  by_stiffness = [slip.first, slip.second].sorted_by(bar => Int(bar.stiffness))
  (softer, stiffer) = (by_stiffness[0].title, by_stiffness[1].title)
  if slip.cracked {
    [
      "In two pieces when I opened the annealer.",
      "A hairline by morning, right along the join.",
      "Fine for a week, then it pinged on the shelf.",
      "The {softer} crazed all over.",
      "Let go on the grinding wheel.",
    ]
  } else if slip.darkened {
    [
      "A black line where they meet, as if inked.",
      "Muddy at the join, and worse with each reheat.",
      "A brown stain crept into the {softer}.",
      "Smoky halo. Might be nice on purpose.",
    ]
  } else if not slip.moved_alike {
    [
      "{softer} ran off while {stiffer} just sat there.",
      "Blew out thin on the {softer} side.",
      "A fight to keep it on center.",
      "{stiffer} stood up in ridges.",
    ]
  } else {
    [
      "Clean edge, no fuss.",
      "Blew out evenly.",
      "No strain under the polarizer.",
      "Like working one glass.",
      "Would use again.",
      "Crisp line, even pulled thin.",
      "Three reheats and still bright.",
    ]
  }
}
