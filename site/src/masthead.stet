// The bar across the top, and the dialogs that it opens.
import icons { Icon }
import ./band
import ./help { Help }
import ./playbill { Playbill }

pub view Masthead() {
  var shows_playbill = false
  var shows_help = false

  <header>
    <h1>"A Waist Full of Hoops"</h1>
    <button class="ghost" aria-label="Acts" on.click={@shows_playbill = true}>
      <Icon name={icons.ticket}/><span class="wide-only">"Acts"</span>
    </button>
    <button class="ghost" aria-label="How to play" on.click={@shows_help = true}>
      <Icon name={icons.circle_question_mark}/><span class="wide-only">"How to play"</span>
    </button>
    <button
      class="ghost icon"
      aria-label="Sound"
      aria-pressed={band.is_on}
      on.click={band.toggle()}
    >
      <Icon name={if band.is_on { icons.volume_2 } else { icons.volume_x }}/>
    </button>
  </header>
  if @shows_help { <Help on.close={@shows_help = false}/> }
  if @shows_playbill { <Playbill on.close={@shows_playbill = false}/> }
}
