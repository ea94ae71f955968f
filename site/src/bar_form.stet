// A bar's ruled studio form.
import icons { Icon }
import widgets/dialog
import ./bars { Bar, Hue, Opacity, Reheating, Stiffness }
import ./facets { Candidate }
import ./marks { Tick }
import ./opened
import ./pairings { Pairings }
import ./piece
import ./pin_buttons { PinButtons }
import ./logbook
import ./swatch { Swatch }
import ./tags { Tags }

pub view BarForm(bar: Bar) {
  <dialog.Dialog
    class="bar-form"
    aria-label="Studio form for {bar.title}"
    on.close={opened.close()}
  >
    <header>
      <span class="typed">"Studio form 3 · Color bar record"</span>
      <span class="stamp">"No. {bar.stock_number()}"</span>
      <button class="ghost icon" aria-label="Close the form" on.click={opened.close()}>
        <Icon name={icons.x}/>
      </button>
    </header>
    <div class="specimen">
      <div><span class="typed">"Name of color"</span><h2>{bar.title}</h2></div>
      <Swatch bar={bar}/>
    </div>
    <Answer question="Hue" choices={Hue.all.map(it => it.label)} ticked={Int(bar.hue)}/>
    <Answer question="Opacity" choices={Opacity.all.map(it => it.label)} ticked={Int(bar.opacity)}/>
    <Answer
      question="When hot"
      choices={Stiffness.all.map(it => it.label)}
      ticked={Int(bar.stiffness)}
    />
    <Answer
      question="On reheating"
      choices={Reheating.all.map(it => it.label)}
      ticked={Int(bar.reheating)}
    />
    <AsLayer bar={bar}/>
    <Pairings bar={bar}/>
  </dialog.Dialog>
}

view Answer(question: Str, choices: [Str], ticked: Int) {
  <div class="ruled">
    <span class="typed">{question}</span>
    <div class="answers">
      for at, choice in choices key at {
        <span class="choice" class.is-chosen={at == ticked}>
          <Tick is_ticked={at == ticked}/>{choice}
        </span>
      }
    </div>
  </div>
}

view AsLayer(bar: Bar) {
  live candidate = Candidate(logbook.slips, piece.gap, bar)

  <div class="ruled">
    if piece.can_pin(bar) or piece.place != :outside {
      <span class="typed">"As layer {piece.gap.layer_number()}"</span>
      <div class="answers outlook">
        if piece.staying.is_empty() {
          <span class="handwriting">"Nothing to fight with yet."</span>
        }
        <Tags candidate={@candidate}/>
        <div class="pins">
          <PinButtons candidate={@candidate} surface={:form} on.pin={opened.close()}/>
        </div>
      </div>
    } else {
      <span class="typed">"In the wall"</span>
      <div class="answers handwriting">"This is the outermost layer."</div>
    }
  </div>
}
