// The plan, as a row of buttons that move the marker.
import icons { Icon }
import ./game
import ./motion
import ./rules/hoop { Direction }
import ./rules/outlook { Prospect }
import ./words

// After the plan's sways comes a blank for each that's left before par.
pub view Steps() {
  <ol class="steps" class.removing={game.is_removing} aria-label="Your routine" tabindex="-1">
    <li>
      <button
        class="plain start"
        aria-current={if game.sway_count == 0 { "step" }}
        on.click={game.play(:pick(0))}
      >
        "Start"
      </button>
    </li>
    for index, sway in game.plan key index {
      <li><PlannedSway index={index} sway={sway} prospect={game.prospects[index]}/></li>
    }
    for index in game.plan.size..game.puzzle.par {
      <li class="vacant" aria-hidden="true">"{index + 1}"</li>
    }
  </ol>
}

// The sways of a show that's being watched, which can't be picked.
pub view ShowSteps() {
  <ol class="steps show" aria-label="The show">
    for index, sway in game.routine.sways key index {
      <li class="made" class.performing={motion.performed_beat == index} aria-label={sway.label}>
        {sway.arrow}
      </li>
    }
  </ol>
}

view PlannedSway(index: Size, sway: Direction, prospect: Prospect) {
  var has_just_removed = false

  // The rest of a double click would pick the sway that has closed up, and move the marker.
  fn pick(click_count: Int) {
    if @has_just_removed and click_count > 1 { return }
    @has_just_removed = game.is_removing
    game.play(:pick(index + 1))
  }

  is_made = index < game.sway_count

  <button
    class="plain step"
    class.blocked={prospect is :refused(_)}
    class.dimmed={prospect is :out_of_reach}
    aria-label={words.step(index + 1, sway, is_made, prospect)}
    aria-current={if game.sway_count == index + 1 { "step" }}
    aria-describedby={if game.is_removing { "remark" }}
    aria-disabled={prospect is :out_of_reach and not game.is_removing}
    on.click={pick(event.click_count)}
  >
    <span
      class={if is_made { "made" } else { "ahead" }}
      class.performing={is_made and motion.performed_beat == index}
      class.over-par={is_made and index >= game.puzzle.par}
    >
      {sway.arrow}
    </span>
    <span class="tangles">
      match prospect {
        :leaves(tangles) => "{tangles}"
        :refused(_) => <Icon name={icons.ban}/>
        :out_of_reach => ""
      }
    </span>
  </button>
}
