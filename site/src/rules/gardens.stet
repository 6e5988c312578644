// The gardens between the basilisk and the party, in order. Each brings in one new idea.
// routes.tests has a way to meet each one's pars.
import ./garden { Garden, Material, Wall }
import ./geometry { Point, point, rect }
import ./score { Score }
import ./things { Kind, Motion, Thing }

pub const all: List<Garden> = [
  lily_pond,
  butterfly_terrace,
  fountain_court,
  grotto,
  orchard,
  long_water,
  looking_glass_walk,
  last_terrace,
]

const lily_pond = Garden {
  name: "The Lily Pond",
  hint: "Point at a falling leaf and click to lower your shades. Then spring across it.",
  par: Score { tenths: 55, stones: 2 },
  start: point(190, 590),
  gate: point(1190, 590),
  flower: point(640, 290),
  walls: [wall(:turf, 0, 590, 400, 720), wall(:turf, 880, 590, 1280, 720)],
  mirrors: [:pond(400, 880, 630)],
  things: [
    leaf(530, 0.55),
    leaf(750, 0.3),
    leaf(560, 0.05),
    leaf(720, 0.8),
    walker(:snail, 960, 1060, 590),
  ],
}

const butterfly_terrace = Garden {
  name: "The Butterfly Terrace",
  hint: "Stone lasts six seconds. Build a staircase. That flower would make a nice present, too.",
  par: Score { tenths: 60, stones: 3 },
  start: point(150, 620),
  gate: point(1190, 320),
  flower: point(690, 110),
  walls: [wall(:turf, 0, 620, 300, 720), wall(:masonry, 980, 320, 1280, 720)],
  brambles: [rect(300, 660, 980, 720)],
  things: [
    flier(:butterfly, point(440, 570), 0.0),
    flier(:butterfly, point(635, 490), 0.35),
    flier(:butterfly, point(830, 410), 0.7),
    flier(:butterfly, point(680, 290), 0.15),
  ],
}

const fountain_court = Garden {
  name: "The Fountain Court",
  hint: "Catch each jet at the height you need. Only three things stay stone: the oldest wakes first.",
  par: Score { tenths: 85, stones: 3 },
  start: point(140, 600),
  gate: point(1190, 600),
  flower: point(490, 150),
  walls: [
    wall(:masonry, 0, 600, 220, 720),
    wall(:hedge, 830, 190, 910, 720),
    wall(:masonry, 1060, 600, 1280, 720),
  ],
  mirrors: [:pond(220, 1060, 640)],
  things: [
    fountain(point(315, 640), 160, 0.0),
    fountain(point(455, 640), 250, 0.8),
    fountain(point(595, 640), 330, 0.55),
    fountain(point(735, 640), 410, 0.3),
    flier(:bee, point(1060, 300), 0.0),
  ],
}

const grotto = Garden {
  name: "The Gnome's Grotto",
  hint: "A gnome holds the gate shut. Cross over, then bounce a glance off the pond to make him stone for ten seconds.",
  par: Score { tenths: 55, stones: 3 },
  start: point(170, 430),
  gate: point(1190, 430),
  flower: point(670, 190),
  walls: [
    wall(:masonry, 0, 470, 90, 610),
    wall(:masonry, 360, 470, 400, 592),
    wall(:masonry, 0, 610, 260, 720),
    wall(:turf, 0, 430, 400, 475),
    wall(:turf, 940, 430, 1280, 720),
  ],
  mirrors: [:pond(260, 940, 650)],
  things: [koi(520, 620, 340, 0.2), koi(810, 710, 340, 0.7), walker(:gnome, 195, 232, 610)],
}

const orchard = Garden {
  name: "The Urn Orchard",
  hint: "Glance off the side of an urn to see around a corner. Its middle looks straight back at you.",
  par: Score { tenths: 70, stones: 2 },
  start: point(150, 600),
  gate: point(1190, 600),
  flower: point(520, 200),
  walls: [
    wall(:turf, 0, 600, 260, 720),
    wall(:turf, 780, 600, 1280, 720),
    wall(:hedge, 1000, 250, 1040, 330),
    wall(:masonry, 1000, 330, 1280, 364),
  ],
  brambles: [rect(260, 650, 780, 720)],
  mirrors: [:urn(point(900, 115), 50), :urn(point(1010, 542), 46)],
  things: [apple(390, 0.0), apple(520, 0.62), apple(650, 0.3), walker(:gnome, 1110, 1170, 330)],
}

const long_water = Garden {
  name: "The Long Water",
  hint: "Catch each koi near the top of its leap, and keep moving. Mind your own reflection.",
  par: Score { tenths: 75, stones: 3 },
  start: point(125, 540),
  gate: point(1200, 540),
  flower: point(930, 190),
  walls: [
    wall(:masonry, 0, 540, 170, 720),
    wall(:hedge, 580, 0, 700, 270),
    wall(:masonry, 1110, 540, 1280, 720),
  ],
  mirrors: [:pond(170, 1110, 620)],
  things: [
    koi(270, 390, 240, 0.1),
    koi(590, 470, 230, 0.6),
    koi(670, 790, 250, 0.15),
    koi(980, 860, 330, 0.65),
    flier(:bee, point(420, 380), 0.0),
    flier(:bee, point(810, 350), 0.4),
  ],
}

const looking_glass_walk = Garden {
  name: "The Looking-Glass Walk",
  hint: "Two gnomes and a fountain make three. Stand under a looking glass, and look up.",
  par: Score { tenths: 60, stones: 3 },
  start: point(150, 620),
  gate: point(1060, 620),
  flower: point(800, 370),
  walls: [
    wall(:turf, 0, 620, 530, 720),
    wall(:turf, 890, 620, 1280, 720),
    wall(:hedge, 290, 198, 330, 230),
    wall(:hedge, 0, 220, 330, 262),
    wall(:hedge, 860, 160, 900, 310),
    wall(:hedge, 860, 300, 1280, 342),
  ],
  mirrors: [
    :pond(530, 890, 655),
    :glass(point(415, 115), point(525, 225)),
    :glass(point(655, 140), point(765, 30)),
    :glass(point(1045, 30), point(1155, 140)),
  ],
  things: [
    fountain(point(710, 655), 170, 0.0),
    walker(:gnome, 110, 160, 220),
    walker(:gnome, 1085, 1115, 300),
    walker(:snail, 1170, 1240, 620),
  ],
}

const last_terrace = Garden {
  name: "The Last Terrace",
  hint: "You can hear the band, and someone is throwing the china. One more gnome!",
  par: Score { tenths: 80, stones: 4 },
  start: point(135, 630),
  gate: point(1190, 270),
  flower: point(860, 140),
  walls: [
    wall(:turf, 0, 630, 220, 720),
    wall(:masonry, 540, 450, 660, 720),
    wall(:masonry, 1040, 270, 1280, 720),
    wall(:hedge, 200, 215, 240, 310),
    wall(:hedge, 0, 300, 240, 340),
  ],
  brambles: [rect(220, 665, 540, 720), rect(660, 665, 1040, 720)],
  mirrors: [:urn(point(130, 105), 48)],
  things: [
    balloon(385, 0.1),
    balloon(790, 0.5),
    balloon(920, 0.35),
    walker(:gnome, 70, 120, 300),
    balloon(350, 0.6),
    balloon(770, 0.0),
    balloon(940, 0.85),
    teacup(330, 0.3),
    teacup(720, 0.8),
  ],
}

fn wall(material: Material, left: F64, top: F64, right: F64, bottom: F64) -> Wall {
  Wall { bounds: rect(left, top, right, bottom), material }
}

fn leaf(x: F64, phase: F64) -> Thing {
  Thing { kind: :leaf, motion: :drift(point(x, -30), point(x, 740), 34), period: 8, phase }
}

fn apple(x: F64, phase: F64) -> Thing {
  Thing { kind: :apple, motion: :toss(point(x, -40), point(x, 760), 110), period: 3.2, phase }
}

fn balloon(x: F64, phase: F64) -> Thing {
  Thing { kind: :balloon, motion: :drift(point(x, 760), point(x, -90), 16), period: 7, phase }
}

fn teacup(lands_at: F64, phase: F64) -> Thing {
  motion = Motion.toss(point(1330, 60), point(lands_at, 760), 240)
  Thing { kind: :teacup, motion, period: 6, phase }
}

fn koi(from: F64, to: F64, height: F64, phase: F64) -> Thing {
  motion = Motion.toss(point(from, 760), point(to, 760), height + 40.0)
  Thing { kind: :koi, motion, period: 2.8, phase }
}

fn flier(kind: Kind, center: Point, phase: F64) -> Thing {
  Thing { kind, motion: :flutter(center, point(55, 42)), period: 5.5, phase }
}

fn fountain(nozzle: Point, highest: F64, phase: F64) -> Thing {
  Thing { kind: :fountain, motion: :surge(nozzle, 36, highest), period: 4, phase }
}

fn walker(kind: Kind, from: F64, to: F64, ground: F64) -> Thing {
  y = ground - kind.height / 2.0
  period = if kind == :snail { 16.0 } else { 5.0 }
  Thing { kind, motion: :pace(point(from, y), point(to, y)), period }
}
