// The studio's stock: sixty invented bars, the last of which is clear.
import json { Json }

pub table Hue | label: Str | color: Literal {
  red         | "Red"      | "#c42b2b"
  orange      | "Orange"   | "#ec7a1c"
  yellow      | "Yellow"   | "#f2c81d"
  green       | "Green"    | "#3f9a4a"
  teal        | "Teal"     | "#17968f"
  blue        | "Blue"     | "#2a5fc4"
  violet      | "Violet"   | "#7548ad"
  pink        | "Pink"     | "#e3709c"
  brown       | "Brown"    | "#86552e"
  neutral     | "Neutral"  | "#a5a29b"
}

pub table Opacity | label: Str {
  transparent     | "Transparent"
  opal            | "Opal"
  opaque          | "Opaque"
}

pub table Stiffness | label: Str {
  runny             | "Runny"
  soft              | "Soft"
  medium            | "Medium"
  firm              | "Firm"
  stiff             | "Stiff"
}

pub table Reheating | label: Str {
  steady            | "Stays the same"
  strikes           | "Strikes deeper"
  lusters           | "Turns metallic"
  fades             | "Fades"
}

// `reheated` is the color that a bar turns in the glory hole, if it turns at all.
pub table Bar | title: Str | hue: Hue | opacity: Opacity | stiffness: Stiffness
    | reheating: Reheating | color: Literal | reheated: Literal? {
  pillar_box    | "Pillar Box"    | :red     | :opaque      | :firm   | :steady  | "#cf2323" | none
  garnet        | "Garnet"        | :red     | :transparent | :medium | :strikes | "#b3203a" | "#5e0a1c"
  rosehip       | "Rosehip"       | :red     | :opal        | :medium | :steady  | "#de4436" | none
  oxblood       | "Oxblood"       | :red     | :opaque      | :soft   | :lusters | "#7a1c1c" | "#b98a6a"
  ember         | "Ember"         | :red     | :transparent | :stiff  | :strikes | "#f0603a" | "#b3120f"
  brick         | "Kiln Brick"    | :red     | :opaque      | :medium | :steady  | "#b04a35" | none
  marmalade     | "Marmalade"     | :orange  | :transparent | :medium | :strikes | "#f59a23" | "#d1500a"
  persimmon     | "Persimmon"     | :orange  | :opaque      | :firm   | :steady  | "#ee6619" | none
  apricot       | "Apricot"       | :orange  | :opal        | :soft   | :fades   | "#f7a55e" | "#fae0c4"
  marigold      | "Marigold"      | :orange  | :opaque      | :medium | :steady  | "#f79410" | none
  foxtail       | "Foxtail"       | :orange  | :transparent | :runny  | :lusters | "#cf6a1d" | "#c9b078"
  canary        | "Canary"        | :yellow  | :opaque      | :medium | :steady  | "#f8d313" | none
  lemon_curd    | "Lemon Curd"    | :yellow  | :opal        | :soft   | :steady  | "#f5e356" | none
  saffron       | "Saffron"       | :yellow  | :transparent | :firm   | :strikes | "#f5c211" | "#e2830a"
  straw         | "Silver Straw"  | :yellow  | :transparent | :soft   | :lusters | "#e3cd6f" | "#9fb4c4"
  mustard       | "Mustard Seed"  | :yellow  | :opaque      | :stiff  | :steady  | "#cfa31b" | none
  primrose      | "Primrose"      | :yellow  | :opal        | :medium | :fades   | "#f3e587" | "#fbf7df"
  bottle        | "Bottle Green"  | :green   | :transparent | :medium | :steady  | "#1c7a3a" | none
  pistachio     | "Pistachio"     | :green   | :opaque      | :soft   | :steady  | "#a9cc7a" | none
  moss          | "Wet Moss"      | :green   | :opaque      | :firm   | :steady  | "#55722a" | none
  absinthe      | "Absinthe"      | :green   | :transparent | :runny  | :fades   | "#93cf2c" | "#e0efb2"
  jade          | "Jade Milk"     | :green   | :opal        | :medium | :steady  | "#5cb887" | none
  spruce        | "Spruce"        | :green   | :opaque      | :stiff  | :steady  | "#1d4f38" | none
  beetle        | "Beetle Wing"   | :green   | :transparent | :soft   | :lusters | "#0f9459" | "#b9a84e"
  verdigris     | "Verdigris"     | :teal    | :opaque      | :soft   | :lusters | "#3aa899" | "#b0654a"
  lagoon        | "Lagoon"        | :teal    | :transparent | :soft   | :steady  | "#0aa5ad" | none
  sea_foam      | "Sea Foam"      | :teal    | :opal        | :medium | :fades   | "#86d6c4" | "#e0f4ee"
  mallard       | "Mallard"       | :teal    | :transparent | :firm   | :steady  | "#08666b" | none
  robins_egg    | "Robin's Egg"   | :teal    | :opaque      | :runny  | :steady  | "#6fd0d6" | none
  cobalt        | "Harbor Cobalt" | :blue    | :transparent | :medium | :steady  | "#1640c2" | none
  kingfisher    | "Kingfisher"    | :blue    | :transparent | :soft   | :steady  | "#0b8fdb" | none
  delft         | "Delft"         | :blue    | :opaque      | :firm   | :steady  | "#3159a8" | none
  forget_me_not | "Forget-Me-Not" | :blue    | :opal        | :soft   | :fades   | "#7fb0f0" | "#dde9fa"
  midnight      | "Midnight Ink"  | :blue    | :transparent | :stiff  | :steady  | "#16205e" | none
  lapis         | "Lapis"         | :blue    | :opaque      | :medium | :steady  | "#2340b0" | none
  moonlight     | "Moonlight"     | :blue    | :transparent | :runny  | :lusters | "#4a7fcf" | "#c3cbd4"
  glacier       | "Glacier"       | :blue    | :opal        | :firm   | :steady  | "#a3d2ee" | none
  thunderhead   | "Thunderhead"   | :blue    | :opal        | :medium | :strikes | "#6482ab" | "#2b3c66"
  amethyst      | "Amethyst"      | :violet  | :transparent | :medium | :steady  | "#7d3cb5" | none
  wisteria      | "Wisteria"      | :violet  | :opal        | :soft   | :fades   | "#ab92de" | "#e8e0f5"
  damson        | "Damson"        | :violet  | :opaque      | :firm   | :steady  | "#4d2461" | none
  heliotrope    | "Heliotrope"    | :violet  | :transparent | :soft   | :strikes | "#b569d6" | "#6d1590"
  thistle       | "Thistle"       | :violet  | :opaque      | :medium | :steady  | "#9a77b5" | none
  starling      | "Starling"      | :violet  | :transparent | :runny  | :lusters | "#46308f" | "#7fb0a5"
  gold_ruby     | "Gold Ruby"     | :pink    | :transparent | :soft   | :strikes | "#ee8aa8" | "#b80f4d"
  peony         | "Peony"         | :pink    | :opaque      | :medium | :steady  | "#e85d94" | none
  shell         | "Shell Pink"    | :pink    | :opal        | :firm   | :fades   | "#f5b5b8" | "#fcebe8"
  rhubarb       | "Rhubarb"       | :pink    | :opal        | :medium | :strikes | "#ea8291" | "#c22d50"
  flamingo      | "Flamingo"      | :pink    | :opaque      | :stiff  | :steady  | "#f78a82" | none
  honey         | "Heather Honey" | :brown   | :transparent | :medium | :steady  | "#b9751a" | none
  tortoise      | "Tortoiseshell" | :brown   | :transparent | :soft   | :lusters | "#7d4212" | "#c7a765"
  cocoa         | "Cocoa"         | :brown   | :opaque      | :firm   | :steady  | "#583524" | none
  biscuit       | "Biscuit"       | :brown   | :opaque      | :soft   | :strikes | "#d1ab7b" | "#96622f"
  tea           | "Smoked Tea"    | :brown   | :opal        | :medium | :steady  | "#9a6b4a" | none
  enamel        | "Enamel White"  | :neutral | :opaque      | :stiff  | :steady  | "#fbfaf6" | none
  ivory         | "Old Ivory"     | :neutral | :opaque      | :runny  | :strikes | "#f0e5c8" | "#d3b47c"
  fog           | "Sea Fog"       | :neutral | :opal        | :medium | :steady  | "#c9cfd1" | none
  pewter        | "Pewter"        | :neutral | :transparent | :firm   | :lusters | "#62686e" | "#c4c7cb"
  lampblack     | "Lampblack"     | :neutral | :opaque      | :runny  | :steady  | "#1e1c20" | none
  clear         | "Clear"         | :neutral | :transparent | :medium | :steady  | "#d9edf0" | none
}

pub Bar is Json

// A swatch shows a second color for just those bars that are said to change.
claim every bar: Bar { (bar.reheated is none) == (bar.reheating == :steady) }

// The number that's written on the end of the bar.
pub fn Bar.stock_number(self) -> Text { (Int(self) + 1).zero_pad(2) }
