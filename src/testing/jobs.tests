import ../pattern { Pattern }
import ../plate { Plate, Tolerance }
import ../search { Job, Oversize }
import ../wall { Wall }

// Makes a job from the text of its two files.
pub fn job_from_text(
  bracket: Str,
  plate: Str,
  tolerance: Tolerance = 0,
  wall: Wall = 0,
  oversize: Oversize = 0,
) -> Job {
  Job {
    bracket: Pattern.parse(bracket),
    plate: Plate(Pattern.parse(plate)),
    tolerance,
    wall,
    oversize,
  }
}
