// The bar across the top, and the dialogs that it opens.
import icons { Icon }
import ./playbill { Playbill }

pub view Masthead() {
  var shows_playbill = false

  <header>
    <h1>"A Waist Full of Hoops"</h1>
    <button class="ghost" aria-label="Acts" on.click={@shows_playbill = true}>
      <Icon name={icons.ticket}/><span class="wide-only">"Acts"</span>
    </button>
  </header>
  if @shows_playbill { <Playbill on.close={@shows_playbill = false}/> }
}
