// Ways across the gardens, written as what a player does and when.
import ./basilisk { Stride }

// `go` holds one of the two directions, or neither. The others are taps.
pub type Act = go(Stride) | spring | glance(x: F64, y: F64)

// Each act has its time, in tenths of a second since the garden appeared or was restarted.
pub type Route = List<(Int, Act)>

// Crosses the Lily Pond in just this time, with from two to five stones. He hurries over on two
// leaves, and then dawdles by the gate, where he makes any others.
pub fn across_lily_pond(tenths: Int, stones: Int, picks_flower: Bool = false) -> Route {
  by_flower: Route = [
    (5, :go(:right)), (9, :glance(501, 480)), (14, :spring), (19, :glance(778, 383)),
    (21, :spring), (41, :go(:still)),
  ]

  under_flower: Route = [
    (2, :go(:right)), (5, :spring), (12, :go(:still)), (16, :glance(505, 547)), (16, :go(:right)),
    (16, :spring), (24, :glance(750, 432)), (25, :spring), (45, :go(:still)),
  ]

  others: Route = [(50, :glance(733, 297)), (55, :glance(1038, 573)), (60, :glance(560, 586))]
  var route = if picks_flower { by_flower } else { under_flower }
  route.extend(others[..stones - 2])
  route.push((tenths + 4, :go(:right)))
  route
}

// A route that meets both of a garden's pars. He glances only with something under him, at least
// 0.4 seconds apart, and stands for half a second before he aims by a mirror. The first garden is
// number 1.
pub fn at_par(garden: Int) -> Route { par_routes[garden - 1] }

const par_routes: List<Route> = [
  [(5, :go(:right)), (9, :glance(501, 480)), (14, :spring), (19, :glance(778, 383)), (21, :spring)],
  [
    (4, :go(:right)), (8, :glance(636, 487)), (12, :glance(493, 586)), (12, :spring),
    (19, :spring), (27, :glance(881, 438)), (27, :spring), (35, :spring),
  ],
  [
    (7, :glance(1099, 341)), (7, :go(:right)), (8, :go(:still)), (15, :glance(735, 332)),
    (16, :go(:right)), (16, :spring), (25, :spring), (32, :go(:still)), (38, :go(:right)),
    (41, :glance(735, 332)), (41, :spring), (44, :go(:still)), (47, :go(:right)), (47, :spring),
  ],
  [
    (3, :go(:right)), (7, :glance(565, 383)), (13, :spring), (20, :glance(768, 391)),
    (20, :spring), (28, :go(:still)), (33, :glance(348, 650)), (35, :go(:right)), (38, :spring),
  ],
  [
    (6, :go(:right)), (9, :glance(520, 641)), (12, :spring), (23, :spring), (31, :go(:still)),
    (36, :glance(919, 161)), (38, :go(:right)),
  ],
  [
    (5, :go(:right)), (7, :glance(872, 626)), (7, :spring), (11, :go(:still)), (14, :go(:right)),
    (16, :glance(569, 606)), (16, :spring), (26, :go(:still)), (34, :go(:right)),
    (35, :glance(872, 626)), (37, :spring), (46, :go(:still)), (51, :go(:right)), (53, :spring),
  ],
  [
    (1, :go(:right)), (8, :glance(710, 572)), (12, :spring), (20, :go(:still)),
    (25, :glance(498, 198)), (27, :go(:right)), (28, :spring), (35, :go(:still)),
    (40, :glance(728, 67)), (42, :go(:right)), (43, :spring),
  ],
  [
    (3, :go(:right)), (7, :glance(770, 628)), (9, :spring), (16, :spring), (22, :glance(754, 492)),
    (22, :spring), (30, :go(:still)), (35, :glance(150, 149)), (40, :glance(945, 401)),
    (41, :go(:right)), (41, :spring), (48, :spring),
  ],
]
