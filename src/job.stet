// What the builder asked for, and what becomes of each of the bracket's holes in a placement.
import ./measures { Allowance, Diameter, Hole }
import ./pattern { Pattern }
import ./placement { Placement }
import ./plate { Landing, PlacedHole, Plate, is_match, judged_alike, meets }
import ./rounded_spot { RoundedSpot }

part proofs/job

pub data Job {
  bracket: Pattern,
  plate: Plate,
  tolerance: Allowance,     // How much two diameters may differ and still be compatible.
  wall: Allowance = 0,      // The least metal to leave around a new hole.
  oversize: Allowance = 0,  // How much wider a new hole is drilled than the bracket's.
}

pub spec fn Job.lines_up(self, placement: Placement, hole: Hole) -> Bool {
  opaque
  any other in @plate.holes() {
    is_match(placement.image(hole.center), hole.diameter, @tolerance, other)
  }
}

// The diameter that's drilled for one of the bracket's holes, in millionths.
pub spec fn Job.drilled_units(self, hole: Hole) -> Int { hole.diameter.units + @oversize.units }

pub spec fn Job.is_clear(self, placement: Placement, hole: Hole) -> Bool {
  opaque
  every other in @plate.holes() {
    not meets(placement.image(hole.center), @drilled_units(hole), other)
  }
}

pub fn Job.drill_size(self, hole: Hole) -> Diameter {
  claim result.units == @drilled_units(hole)

  hole.diameter + @oversize
}

// Returns what one of the bracket's holes lands on.
pub fn Job.landing(self, placement: Placement, hole: Hole) -> Landing {
  claim (result is :lines_up(_)) == @lines_up(placement, hole)
  claim (result is :needs_drilling) == @is_clear(placement, hole)
  claim if result is :lines_up(other) {
    @plate.holes().has(other)
      and is_match(placement.image(hole.center), hole.diameter, @tolerance, other)
  }

  placed = PlacedHole {
    center: RoundedSpot(placement.place(hole.center)),
    diameter: hole.diameter,
    drill_size: @drill_size(hole),
  }

  @plate.landing(placed, @tolerance)
}
