// A plan and its marker, as they're saved.
import json { Json }
import ./acts { Puzzle }
import ./attempt { Attempt }
import ./letters

// The hoops aren't saved. They're worked out again, so no saved text can put them anywhere else.
data Draft { sways: Text, marker: Size }
Draft is Json { is_saved = true }

pub fn of(attempt: Attempt) -> Text {
  json.encode(Draft { sways: letters.of(attempt.plan), marker: attempt.marker() })
}

// Returns none if the text is damaged.
pub fn resume(puzzle: Puzzle, text: Str) -> Attempt? {
  claim if result is some(attempt) { attempt.puzzle == puzzle }

  draft = try json.try_decode<Draft>(text)
  var attempt = Attempt(puzzle, plan: try letters.parse(draft.sways))
  if attempt.move_to(draft.marker) { attempt } else { none }
}

// A plan and its marker come back just as they were saved.
pub proof fn reads_back(saved: Attempt) {
  claim resume(saved.puzzle, of(saved)) is some(attempt)
    and attempt.plan == saved.plan
    and attempt.marker() == saved.marker()

  written = letters.of(saved.plan)
  prove json.try_decode<Draft>(of(saved)) == some(Draft { sways: written, marker: saved.marker() })
  prove letters.parse(written) == some(saved.plan)
}
