// A vase cut in half, beside a magnified piece of its wall that has the warnings drawn on it.
import ./bars { Bar }
import ./hunt { name_of }
import ./places { Place }
import ./section_layout { Layout, bottom, left, top }
import ./wall { Warning }

pub view CrossSection(layers: [Bar], warnings: [Warning], place: Place) {
  live description = if layers.is_empty() {
    "no layers yet"
  } else {
    layers.map(bar => bar.title).join(", then ")
  }

  <svg
    class="cross-section"
    viewBox="0 0 340 230"
    role="img"
    aria-label="The wall from the inside out: {@description}. Hunting {name_of(place, layers)}."
  >
    <g transform="translate(56 32)"><Vase layers={layers}/></g>
    <circle class="loupe" cx="101" cy="134" r="15"/>
    <path class="leader" d="M108 121 L{left} {top} M110 146 L{left} {bottom}"/>
    <Bands layers={layers}/>
    <Troubles layout={Layout(layers.size)} warnings={warnings}/>
    <PlaceMark layer_count={layers.size} place={place}/>
    <text x={left} y="226">"INSIDE → OUTSIDE"</text>
  </svg>
}

const profile = "M29 0 C20 14 17 24 19 36 C22 58 51 66 51 102 C51 134 35 156 25 172 H0"

// The left half is seen from outside, with each layer tinting or hiding those under it. On the
// right each layer is a stroke along the profile, which the next one partly covers.
view Vase(layers: [Bar]) {
  half = "{profile} V0 Z"
  thickness = min(4.0, 15.0 / F64(max(layers.size, 1)))

  <clipPath id="half-vase"><path d={half}/></clipPath>
  <linearGradient id="vase-shade">
    <stop offset="0.4" stop-color="#000" stop-opacity="0"/>
    <stop offset="1" stop-color="#000" stop-opacity="0.22"/>
  </linearGradient>
  <ellipse class="ground" cx="0" cy="173" rx="38" ry="3"/>
  <g class="skin" transform="scale(-1 1)">
    <path class="bare" d={half}/>
    for position, bar in layers if bar != :clear key position {
      <path class="is-{bar.opacity.name}" d={half} fill={bar.color}/>
    }
    <path class="outline" d={half} fill="url(#vase-shade)"/>
    <path class="gleam" d="M27 72 C38 82 42 96 39 114"/>
  </g>
  <path class="bare" d={half}/>
  <g clip-path="url(#half-vase)" fill="none">
    for position, bar in layers key position {
      <path
        d={profile}
        stroke={bar.color}
        stroke-linecap="square"
        stroke-width={2.0 * thickness * F64(layers.size - position)}
      />
    }
  </g>
  <path class="outline" d={half} fill="none"/>
}

view Bands(layers: [Bar]) {
  layout = Layout(layers.size)

  <linearGradient id="band-sheen" x2="0" y2="1">
    <stop offset="0" stop-color="#fff" stop-opacity="0.1"/>
    <stop offset="0.22" stop-color="#fff" stop-opacity="0.35"/>
    <stop offset="0.5" stop-color="#fff" stop-opacity="0"/>
    <stop offset="1" stop-color="#000" stop-opacity="0.12"/>
  </linearGradient>
  for position, bar in layers key position {
    outline = layout.bands(position, position)
    <g class="band">
      <path d={outline} fill={bar.color}/>
      <path class="outline" d={outline} fill="url(#band-sheen)"/>
      <text x={layout.x(F64(position) + 0.5)} y={bottom + 13.0} text-anchor="middle">
        "{position + 1}"
      </text>
    </g>
  }
}

// A dashed outline goes round the band that a bar would be, or along the seam that it would open.
view PlaceMark(layer_count: Size, place: Place) {
  layout = Layout(layer_count)
  (outline, middle) = match place {
    :outside => (layout.bands(layer_count, layer_count), F64(layer_count) + 0.5)
    :under(position) => (layout.seam(position), F64(position))
    :instead_of(position) => (layout.bands(position, position), F64(position) + 0.5)
  }

  <g class="place-mark" class.is-inside={place != :outside}>
    <path class="halo" d={outline}/>
    <path class="next" d={outline}/>
    <path class="pointer" d="M{layout.x(middle)} {bottom + 15.0} l5 6 h-10 Z"/>
  </g>
}

view Troubles(layout: Layout, warnings: [Warning]) {
  cracks = warnings.filter(warning => warning.trouble == :cracked)

  for warning in warnings if warning.trouble == :darkens key warning {
    <path class="stain" d={layout.seam(warning.outer)}/>
  }
  for at, warning in cracks key warning {
    depth = F64(at + 1) / F64(cracks.size + 1)
    <path class="crack" d={layout.crack(warning.inner, warning.outer, depth)}/>
  }
  for warning in warnings if warning.trouble == :untried key warning {
    arch = layout.arch(warning.inner, warning.outer)
    <g class="doubt">
      <path d={arch.path}/>
      <circle cx={arch.peak_x} cy={arch.peak_y} r="5.5"/>
      <text x={arch.peak_x} y={arch.peak_y + 3.0} text-anchor="middle">"?"</text>
    </g>
  }
}
