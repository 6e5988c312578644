// Ways across the gardens, written as what a player does and when.
import ./basilisk { Stride }

// `go` holds one of the two directions, or neither. The others are taps.
pub type Act = go(Stride) | spring | glance(x: F64, y: F64)

// Each act has its time, in tenths of a second since the garden appeared or was restarted.
pub type Route = List<(Int, Act)>

// Crosses the Lily Pond in just this time, with from two to five stones. He hurries over on two
// leaves, and then dawdles by the gate, where he makes any others.
pub fn across_lily_pond(tenths: Int, stones: Int, picks_flower: Bool = false) -> Route {
  by_flower: Route = [
    (5, :go(:right)), (9, :glance(501, 480)), (14, :spring), (19, :glance(778, 383)),
    (21, :spring), (41, :go(:still)),
  ]

  under_flower: Route = [
    (2, :go(:right)), (5, :spring), (12, :go(:still)), (16, :glance(505, 547)), (16, :go(:right)),
    (16, :spring), (24, :glance(750, 432)), (25, :spring), (45, :go(:still)),
  ]

  others: Route = [(50, :glance(733, 297)), (55, :glance(1038, 573)), (60, :glance(560, 586))]
  var route = if picks_flower { by_flower } else { under_flower }
  route.extend(others[..stones - 2])
  route.push((tenths + 4, :go(:right)))
  route
}
