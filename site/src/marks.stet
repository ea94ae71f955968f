// Small marks that are used all over the page.
import icons { Icon }
import ./bars { Bar }
import ./facets { Behavior }

pub view Dot(bar: Bar) { <i class="dot" style.background-color={bar.color}></i> }

// Each behavior has a shape as well as a color.
pub view BehaviorIcon(behavior: Behavior) {
  match behavior {
    :quiet => <Icon name={icons.check}/>
    :moves_alike => <Icon name={icons.equal_approximately}/>
    :darkens => <Icon name={icons.contrast}/>
    :cracked => <Icon name={icons.zap}/>
    :untried => <Icon name={icons.circle_dashed}/>
  }
}

pub view NeedsClearIcon() { <Icon name={icons.shield_plus}/> }

// A box on a form that has already been filled in.
pub view Tick(is_ticked: Bool) {
  <span
    class="tick-box"
    class.is-ticked={is_ticked}
    role="img"
    aria-label={if is_ticked { "Yes" } else { "No" }}
  ></span>
}

// The lozenge of two glasses that came out of the annealer.
pub view SlipTile(first: Bar, second: Bar, darkened: Bool, cracked: Bool) {
  <svg class="slip-tile" viewBox="0 0 44 24" width="44" height="24" aria-hidden="true">
    <rect x="1" y="1" width="42" height="22" rx="11" fill={first.color} stroke="#0003"/>
    <path d="M25 1 H32 A11 11 0 0 1 32 23 H19 Z" fill={second.color}/>
    if darkened {
      <path class="tile-stain" d="M22.5 1 H27.5 L21.5 23 H16.5 Z" fill="#35190a"/>
    }
    <path d="M10 5.5 H33" stroke="#fff7" stroke-width="2" stroke-linecap="round"/>
    if cracked {
      <path
        class="tile-crack"
        d="M2 14 L12 10 L18 16 L26 10 L33 16 L42 12"
        fill="none"
        stroke="#fff"
        stroke-width="1.5"
      />
      <path d="M2 15 L12 11 L18 17 L26 11 L33 17 L42 13" fill="none" stroke="#000"/>
    }
  </svg>
}
