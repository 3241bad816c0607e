// The state of the act that's being played.
import ./rules/acts { Puzzle }
import ./scene { Scene, rings_of }

pub var puzzle = Puzzle(:act(12))

pub fn scene_at(seconds: F64) -> Scene { Scene { rings: rings_of(@puzzle.start), seconds } }
