// Deals all 65,536 encores, which takes minutes. The proofs assume that each deal ends, and
// acts.tests pins only a sample of them.
import codec
import parallel
import sha256
import ../site/src/rules/acts { Puzzle }
import ../site/src/rules/notation

// People have shared these puzzles and saved stars under them, so mend the code and leave this
// alone.
const known_digest = "198bc0ccfab3450a6ab6ac19f6e79222dfba5a3f745ed9a034ae254e88916c16"

fn deal(number: u16) -> Text {
  puzzle = Puzzle(:encore(number))
  if puzzle.par != 6 { panic("an encore isn't six sways from a rainbow") }
  notation.written(puzzle.start)
}

fn main() {
  deals = parallel.map(List.filled_by(65536, i => u16(i)), number => deal(number))
  if Set.of(deals).size != deals.size { panic("two encores are the same") }
  if codec.hex(sha256.sha256(deals.join("\n"))) != known_digest { panic("an encore has changed") }
  Console.print("Every encore is as it has always been.")
}
