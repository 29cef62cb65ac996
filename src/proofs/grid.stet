// Why no two cells share a place, and why a larger grid keeps their order.
part of grid

proof fn positions_differ(a: Orbit, b: Orbit, radius: Radius) {
  require a.along + a.aside <= radius, b.along + b.aside <= radius
  claim a == b or a.position(radius) != b.position(radius)

  spec (inner, outer) =
    (min(a.along + a.aside, b.along + b.aside), max(a.along + a.aside, b.along + b.aside))
  if 0 < inner < outer { rings_follow_each_other(inner, outer - 1) }
}

// A ring's orbits in the sectors come after all those of the rings inside it.
proof fn rings_follow_each_other(ring: Radius, later: Radius) {
  require 0 < ring <= later
  claim OrbitKind.sector.orbit_count(ring - 1) + (ring - 1) / 2
    <= OrbitKind.sector.orbit_count(later)
}

proof fn inner_orbits_come_first(orbit: Orbit, inner: Radius, outer: Radius) {
  require inner <= outer, orbit.along + orbit.aside <= outer

  spec ring = orbit.along + orbit.aside
  spec offset = orbit.position(outer) - orbit.kind().first_orbit(outer)
  claim (ring <= inner) == (offset < orbit.kind().orbit_count(inner))
  claim if ring <= inner {
    orbit.position(inner) == orbit.kind().first_orbit(inner) + offset
  }

  if 0 < ring <= inner { rings_follow_each_other(ring, inner) }
}
