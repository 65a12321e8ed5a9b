// What the builder asked for, and what becomes of each of the bracket's holes in a placement.
import ./measures { Allowance, Diameter, Hole }
import ./pattern { Pattern }
import ./placement { Placement }
import ./plate { Landing, PlacedHole, Plate, is_match, judged_alike, meets }
import ./rounded_spot { RoundedSpot }

part proofs/job

pub type Job {
  pub readonly bracket: Pattern,
  pub readonly plate: Plate,
  pub readonly tolerance: Allowance,  // How much two diameters may differ and still be compatible.
  pub readonly wall: Allowance,       // The least metal to leave around a new hole.
  pub readonly oversize: Allowance,   // How much wider a new hole is drilled than the bracket's.
}
  claim drill_sizes_fit(@bracket, @oversize)

// Each size to drill has to be one that a file could hold.
pub spec fn drill_sizes_fit(bracket: Pattern, oversize: Allowance) -> Bool {
  every hole in bracket.holes { hole.diameter.units + oversize.units <= Int.max_value() }
}

pub data OversizeTooLarge {}

pub fn Job.new(
  take bracket: Pattern,
  take plate: Plate,
  tolerance: Allowance = 0,
  wall: Allowance = 0,
  oversize: Allowance = 0,
) -> Job {
  claim succeeds == drill_sizes_fit(old bracket, oversize)

  if bracket.holes.any(hole => hole.diameter.units.checked_add(oversize.units) is none) {
    fail OversizeTooLarge {}
  }

  Job { bracket, plate, tolerance, wall, oversize }
}

pub spec fn Job.lines_up(self, placement: Placement, hole: Hole) -> Bool {
  opaque
  any other in @plate.holes() {
    is_match(placement.image(hole.center), hole.diameter, @tolerance, other)
  }
}

// The diameter that's drilled for one of the bracket's holes, in millionths.
pub spec fn Job.drilled_units(self, hole: Hole) -> Int { hole.diameter.units + @oversize.units }

pub spec fn Job.is_clear(self, placement: Placement, hole: Hole) -> Bool {
  opaque
  every other in @plate.holes() {
    not meets(placement.image(hole.center), @drilled_units(hole), other)
  }
}

// The sum can't overflow for one of the bracket's holes, since Job.new refuses such an oversize.
pub fn Job.drill_size(self, hole: Hole) -> Diameter {
  proved require @bracket.holes.has(hole)
  claim never panics
  claim result.units == @drilled_units(hole)

  hole.diameter + @oversize
}

// Returns what one of the bracket's holes lands on.
pub fn Job.landing(self, placement: Placement, hole: Hole) -> Landing {
  proved require @bracket.holes.has(hole)
  claim (result is :lines_up(_)) == @lines_up(placement, hole)
  claim (result is :needs_drilling) == @is_clear(placement, hole)
  claim if result is :lines_up(other) {
    @plate.holes().has(other)
      and is_match(placement.image(hole.center), hole.diameter, @tolerance, other)
  }

  placed = PlacedHole {
    center: RoundedSpot(placement.place(hole.center)),
    diameter: hole.diameter,
    drill_size: @drill_size(hole),
  }

  @plate.landing(placed, @tolerance)
}
