// What one frame shows. It's plain data, so it can be worked out and tested without a canvas.
import ./rules/hoop { HoopSize }
import ./rules/pose { Pose }

// A hoop as it's drawn, which may be between two heights and two leans. `turn` is in quarters,
// clockwise from the back.
pub data Ring { size: HoopSize, height: F64, turn: F64 }

// How far the performer has pushed her hips each way, where 1 is a full sway.
pub data Hips { right: F64 = 0.0, front: F64 = 0.0 }

pub data Scene {
  rings: List<Ring>,
  hips: Hips = Hips {},
  // This drives what moves only for decoration, such as the tape on the hoops.
  seconds: F64 = 0.0,
}

pub fn rings_of(pose: Pose) -> List<Ring> {
  pose.hoops.map(hoop => Ring {
    size: hoop.size,
    height: F64(hoop.height),
    turn: F64(Int(hoop.lean)),
  })
}
