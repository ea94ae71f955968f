// A swatch is a bar with one end heated, and shows all four of its traits. The lines behind it show
// through by its opacity, the hot end droops by its softness, and the tip has its reheated color.
import ./bars { Bar, Stiffness }

table hot_end(stiffness: Stiffness) -> Str {
  :stiff  => "H118 C138 14 150 24 166 26 A3 3 0 0 1 166 32 C150 34 138 44 118 44"
  :firm   => "H116 C138 14 150 28 166 38 A3 3 0 0 1 163 43.5 C148 38 136 44 116 44"
  :medium => "H114 C140 14 150 34 162 52 A3.5 3.5 0 0 1 156 56 C146 44 132 44 114 44"
  :soft   => "H112 C142 14 148 40 154 64 A4.5 4.5 0 0 1 145 66 C142 50 130 44 112 44"
  :runny  => "H110 C140 14 141 38 141 54 C141 62 145 66 145 71 A7 7 0 0 1 131 71 C131 66 135 62 134 56 C132 47 122 44 110 44"
}

pub view Swatch(bar: Bar) {
  outline = "M18 14 {hot_end(bar.stiffness)} H18 A7 15 0 0 1 18 14 Z"

  <svg class="swatch is-{bar.opacity.name}" viewBox="0 0 180 82" aria-hidden="true">
    <rect class="shadow" x="20" y="36" width="106" height="15" rx="7" fill={bar.color}/>
    <path class="lines" d="M52 5 V56 M59 5 V56 M66 5 V56"/>
    <path class="glass" d={outline} fill="url(#heat-{Int(bar)})"/>
    <path class="rounding" d={outline} fill="url(#rounding)"/>
    <ellipse class="cut-end" cx="18" cy="29" rx="7" ry="15" fill={bar.color}/>
    <path class="gleam" d="M32 20 H96 M103 20 H112"/>
  </svg>
}

pub view SwatchKey() {
  <figure class="swatch-key">
    <Swatch bar={:gold_ruby}/>
    <figcaption>
      <span class="typed">"How to read a bar"</span>
      "The lines show through transparent glass. The softer it is, the more its hot end droops. "
      "The tip has the color that it turns on reheating."
    </figcaption>
  </figure>
}

// The page draws these once, for all of its swatches.
pub view SwatchGradients() {
  <svg class="gradients" aria-hidden="true">
    for bar in Bar.all {
      <linearGradient id="heat-{Int(bar)}">
        <stop offset="0.45" stop-color={bar.color}/>
        <stop offset="0.72" stop-color={bar.reheated else bar.color}/>
        if bar.reheating == :lusters {
          <stop offset="0.79" stop-color="#fffbea"/>
          <stop offset="0.86" stop-color={bar.reheated else bar.color}/>
          <stop offset="1" stop-color="#55504a"/>
        }
      </linearGradient>
    }
    <linearGradient id="rounding" gradientUnits="userSpaceOnUse" x1="0" x2="0" y1="14" y2="44">
      <stop offset="0" stop-color="#000" stop-opacity="0.12"/>
      <stop offset="0.25" stop-color="#fff" stop-opacity="0.3"/>
      <stop offset="0.5" stop-color="#fff" stop-opacity="0"/>
      <stop offset="0.55" stop-color="#000" stop-opacity="0"/>
      <stop offset="1" stop-color="#000" stop-opacity="0.2"/>
    </linearGradient>
  </svg>
}
