// Why no two cells share a place.
part of grid

proof fn positions_differ(a: Orbit, b: Orbit, radius: Radius) {
  require a.along + a.aside <= radius, b.along + b.aside <= radius
  claim a == b or a.position(radius) != b.position(radius)

  spec (inner, outer) =
    (min(a.along + a.aside, b.along + b.aside), max(a.along + a.aside, b.along + b.aside))
  if 0 < inner < outer { rings_follow_each_other(inner, outer - 1) }
}

// A ring's orbits in the sectors come after all those of the rings inside it.
proof fn rings_follow_each_other(ring: Radius, later: Radius) {
  require 0 < ring <= later
  claim OrbitKind.sector.orbit_count(ring - 1) + (ring - 1) / 2
    <= OrbitKind.sector.orbit_count(later)
}
