// The rules, as the player reads them.
import icons { Icon }
import widgets/dialog
import widgets/shortcuts
import ./keys

pub view Rules() {
  <ul>
    <li>
      <Icon name={icons.arrow_up_down}/>
      <p>
        <b>"Hoops that lean into a sway climb."</b>
        " Those that lean away sink, and the rest stay level."
      </p>
    </li>
    <li>
      <Icon name={icons.rotate_cw}/>
      <p>
        <b>"Then they all turn clockwise:"</b>
        " large by a quarter, medium by two, and small by three."
      </p>
    </li>
    <li>
      <Icon name={icons.blend}/>
      <p><b>"Smaller hoops slip through larger ones,"</b>" but two of one size can never meet."</p>
    </li>
    <li>
      <Icon name={icons.rainbow}/>
      <p>
        <b>"Red 1 goes on top,"</b>
        " with the rest in order below it, and no two level. Gaps are fine."
      </p>
    </li>
  </ul>
}

pub view Help(on.close) {
  <dialog.Dialog class="help" aria-label="How to play" on.close={on.close()}>
    <h2 tabindex="-1" autofocus>"How to play"</h2>
    <div class="columns">
      <Rules/>
      <shortcuts.Sheet commands={keys.commands}/>
    </div>
    <p class="muted">
      "On the chart, each hoop is a bead whose arrow shows its lean. Point at a sway to see what it "
      "would do, or drag on the stage and let go. She won't make a sway that would crash or lose a hoop."
    </p>
    <p class="muted">
      "A tangle is a pair of hoops that are level or the wrong way up. Par is the fewest sways that "
      "can sort them, and earns three stars. Up to two more sways earns two stars."
    </p>
    <p class="muted">
      "The row of sways is your plan, and each shows the tangles that it leaves. Undo and Redo move its "
      "marker, and so does picking Start or a sway. A new sway replaces the first one ahead of the "
      "marker, Cut drops all that are ahead, and Restart empties the plan. A sway that would be refused "
      "is marked in red. Those beyond it, or beyond a rainbow, are dimmed."
    </p>
    <p class="muted">
      "To take one sway out, press Remove and then pick it. The later ones close up, and the marker "
      "keeps its place as far as she can still follow them. Undo won't bring it back. To change your "
      "mind before you pick, press Remove again, or Escape."
    </p>
    <p class="muted">
      "Your browser keeps each puzzle's plan, and Watch my best plays your shortest solution. At a "
      "rainbow, Copy link gives you an address where a friend can watch your show."
    </p>
    <footer><button on.click={on.close()}>"Close"</button></footer>
  </dialog.Dialog>
}
