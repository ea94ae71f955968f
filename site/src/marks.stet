// Small marks that are used all over the page.
import icons { Icon }
import ./bars { Bar }
import ./facets { Behavior }

pub view Dot(bar: Bar) { <i class="dot" style.background-color={bar.color}></i> }

// Each behavior has a shape as well as a color.
pub view BehaviorIcon(behavior: Behavior) {
  match behavior {
    :quiet => <Icon name={icons.check}/>
    :moves_alike => <Icon name={icons.equal_approximately}/>
    :darkens => <Icon name={icons.contrast}/>
    :cracked => <Icon name={icons.zap}/>
    :untried => <Icon name={icons.circle_dashed}/>
  }
}
