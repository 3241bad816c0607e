// The four buttons that sway. Each shows which hoops it would lift and drop.
import icons { Icon }
import ./game
import ./rainbow
import ./rules/hoop { Direction, lift }
import ./words

pub view Pad() {
  <div class="pad" role="group" aria-label="Sways">
    for direction in Direction.all { <SwayButton direction={direction}/> }
  </div>
}

view SwayButton(direction: Direction) {
  live mishap = game.pose.mishap(direction)

  <button
    class="sway toward-{direction.name}"
    class.hinted={game.reply is some(:hint(:sway(advised, _))) and advised == direction}
    class.refused={@mishap is not none}
    aria-label="Sway {direction.name}"
    aria-describedby="forecast-{direction.name}"
    on.click={game.play(:sway(direction))}
    on.pointerenter={game.aim_at(direction)}
    on.pointerleave={game.aim_at(none)}
  >
    <span class="heading">
      <span class="arrow">
        match direction {
          :back => <Icon name={icons.arrow_up}/>
          :right => <Icon name={icons.arrow_right}/>
          :front => <Icon name={icons.arrow_down}/>
          :left => <Icon name={icons.arrow_left}/>
        }
      </span>
      {direction.label}
    </span>
    <span class="forecast" id="forecast-{direction.name}">
      if @mishap is some(mishap) {
        {words.warning(mishap)}
      } else if game.pose.hoops.all(hoop => lift(hoop.lean, direction) == 0) {
        "Only turns"
      } else {
        <Movers direction={direction} climb={1}/>
        <Movers direction={direction} climb={-1}/>
      }
    </span>
  </button>
}

// A dot for each hoop that this sway would move by `climb`.
view Movers(direction: Direction, climb: Int) {
  hoops = game.pose.hoops

  if not hoops.any(hoop => lift(hoop.lean, direction) == climb) { return }

  <span class="movers" class.climbing={climb > 0} class.sinking={climb < 0}>
    <span role="img" aria-label={if climb > 0 { "Lifts" } else { "Drops" }}>
      if climb > 0 { "▲" } else { "▼" }
    </span>
    for place, hoop in hoops key place {
      if lift(hoop.lean, direction) != climb { continue }
      <span class="dot" style.background-color={rainbow.hue(place, hoops.size).color}>
        "{place + 1}"
      </span>
    }
  </span>
}
