import ../job { Job }
import ../measures { Allowance }
import ../pattern { Pattern }
import ../plate { Plate }

// Makes a job from the text of its two files.
pub fn job_from_text(
  bracket: Str,
  plate: Str,
  tolerance: Allowance = 0,
  wall: Allowance = 0,
  oversize: Allowance = 0,
) -> Job {
  Job(Pattern.parse(bracket), Plate(Pattern.parse(plate)), tolerance, wall, oversize)
}
