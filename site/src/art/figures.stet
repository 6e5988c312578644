// The things that can be turned to stone. Each is drawn around its middle, facing right.
import browser
import ../rules/geometry { Point, point }
import ../rules/things { Pose }
import ./brush { Brush, gold, ink, oval, white }

pub fn draw(brush: Brush, pose: Pose) {
  // Nothing tilts far, since its top has to look level enough to stand on.
  tilt = match pose.kind {
    :leaf => pose.velocity.x / 450.0
    :koi => (pose.velocity.y / 700.0).clamp(-0.45, 0.45)
    :apple | :teacup | :balloon | :bee => 0.2 * (pose.seconds * 2.5).sin()
    :butterfly | :fountain | :snail | :gnome => 0.0
  }

  faces_left = pose.velocity.x < 0.0 and pose.kind is :koi | :bee | :snail | :gnome
  brush.at(Point {}, angle: tilt, is_flipped: faces_left, () => match pose.kind {
    :leaf => draw_leaf(brush)
    :butterfly => draw_butterfly(brush, pose.seconds)
    :fountain => draw_fountain(brush, pose.bounds.height(), pose.seconds)
    :koi => draw_koi(brush, pose.seconds)
    :apple => draw_apple(brush)
    :bee => draw_bee(brush, pose.seconds)
    :teacup => draw_teacup(brush)
    :balloon => draw_balloon(brush, pose.seconds)
    :snail => draw_snail(brush)
    :gnome => draw_gnome(brush, pose.seconds)
  })
}

// Anyone who's turned to stone is caught looking surprised.
fn draw_eye(brush: Brush, center: Point) {
  if brush.is_stone { brush.shape(oval(center.x, center.y, 4.5, 4.5), white) }
  brush.segment(center, center + point(0, 0.5), ink, if brush.is_stone { 2.5 } else { 4.0 })
}

fn draw_leaf(brush: Brush) {
  brush.shape("M-44-4C-30-21 20-19 50-11C30 18-20 23-44-4Z", 0xf0992e)
  brush.fill("M-42-4Q0 3 47-10C28 16-20 21-42-4Z", 0xd9662b)
  brush.line("M-44-4Q0 3 42-9M-26-2l12-9M-6-1l13-10M14-3l11-7M-24-1l13 10M0 0l12 7", 0x8a3a22, 1.6)
  brush.line("M-54 1Q-50-4-44-4", ink, 3)
}

fn draw_butterfly(brush: Brush, seconds: F64) {
  flap = (seconds * 13.0).sin()
  for is_flipped in [false, true] {
    brush.at(Point {}, angle: 0.14 * flap, is_flipped: is_flipped, () => {
      brush.pen.scale(0.9 - 0.1 * flap, 1)
      brush.shape("M0 3C20-2 40 8 33 20C24 29 4 19 0 3Z", 0xf58cc2)
      brush.shape("M0 0C8-24 47-29 47-14C47 3 20 7 0 3Z", 0x8f66e8)
      brush.disc(point(33, -12), 6, 0xffe9a8)
      brush.disc(point(19, -7), 3.5, 0xffe9a8)
      brush.disc(point(23, 14), 4, white)
      brush.line("M1-13Q3-22 9-24", ink, 1.5)
    })
  }

  brush.shape(oval(0, 3, 4, 14), 0x4a3560)
  brush.shape(oval(0, -11, 5, 5), 0x4a3560)
}

fn draw_fountain(brush: Brush, height: F64, seconds: F64) {
  brush.at(point(0, -height / 2.0), () => {
    brush.faded(if brush.is_stone { 0.75 } else { 0.4 }, () => {
      brush.fill("M-36 20H36L38 {height}H-38Z", 0x8fdcf5)
    })

    brush.shape("M-13 14H13L6 {height}H-6Z", 0x74cdf2)
    for drop in 0..20 {
      x = [-35.0, 22.0, -22.0, 35.0][drop % 4]
      y = 20.0 + (height - 30.0) * (seconds * 0.9 + F64(drop) * 0.37).floor_mod(1.0)
      brush.segment(point(x, y), point(x, y + 9.0), 0xe8fbff, 3.5)
    }

    ripple = 2.0 * (seconds * 15.0).sin()
    scallops = "q-9 {10.0 + ripple} -19 0q-9 {10.0 - ripple} -19 0".repeat(2)
    brush.shape("M-38 22C-42-4-12-2 0 1C12-2 42-4 38 22{scallops}Z", 0xc8f2ff)
    brush.line("M-4 14Q-14 1-28 12M4 14Q14 1 28 12", 0x62bde8, 2)
    brush.in_stone(false).shape("M-9 {height - 12.0}H9L20 {height + 2.0}H-20Z", 0xd99b32)
  })
}

fn draw_koi(brush: Brush, seconds: F64) {
  brush.at(point(-28, 0), angle: 0.3 * (seconds * 14.0).sin(), () => {
    brush.shape("M4 0Q-8-18-25-15Q-15 0-25 15Q-8 18 4 0Z", 0xffb27a)
  })

  body = "M-32 0C-14-22 36-24 48 0C38 22-12 21-32 0Z"
  brush.fill(body, 0xfff6ea)
  brush.inside(body, () => brush.fill(oval(14, -13, 15, 14) + oval(-16, 3, 11, 14), 0xf2622e))
  brush.line(body + "M48 1l-7 2", ink, 2)
  brush.shape("M18 7Q14 23 1 21Q5 10 18 7Z", 0xffb27a)
  draw_eye(brush, point(35, -4))
}

fn draw_apple(brush: Brush) {
  brush.line("M0-18Q-1-26-5-30", ink, 3)
  brush.shape(
    "M0-19C14-31 31-20 28 0C25 22 10 28 0 23C-10 28-25 22-28 0C-31-20-14-31 0-19Z",
    0xe23b42,
  )
  brush.shape("M0-22Q6-34 19-29Q12-18 0-22Z", 0x6dbb4f)
  brush.line("M-20-3Q-20-14-12-16", 0xffc1b5, 4)
}

fn draw_bee(brush: Brush, seconds: F64) {
  lift = 8.0 + 3.0 * (seconds * 47.0).sin()
  for x in [-9.0, 4.0] { brush.shape(oval(x, -8.0 - lift, 8, lift), 0xe6f7ff) }
  brush.shape("M-20-2L-30 3L-20 7Z", ink)
  body = oval(0, 2, 23, 16)
  brush.shape(body, gold)
  brush.inside(body, () => brush.line("M-11-16q-5 18 0 36M3-16q-5 18 0 36", ink, 6))
  draw_eye(brush, point(14, -1))
}

fn draw_teacup(brush: Brush) {
  handle = "M22-14C42-18 40 6 16 6"
  brush.line(handle, ink, 8)
  brush.line(handle, white, 4)
  brush.shape("M-35 13H35Q28 23 0 23Q-28 23-35 13Z", 0xdfeaff)
  brush.shape("M-28-19H28C28 4 16 14 0 14C-16 14-28 4-28-19Z", white)
  brush.line("M-22-5q5.5 8 11 0t11 0t11 0t11 0", 0x4a72d9, 3)
  brush.shape(oval(0, -19, 28, 4), 0xb8733a)
}

fn draw_balloon(brush: Brush, seconds: F64) {
  brush.line("M0 36q{8.0 * (seconds * 4.0).sin()} 12 0 22t0 22", 0xe9e0f5, 1.5)
  brush.shape("M0 30l6 8h-12Z", 0xff5f8f)
  brush.shape("M0 32C-40 14-38-34 0-34C38-34 40 14 0 32Z", 0xff5f8f)
  brush.line("M-19-8Q-18-22-6-25", 0xffd3e1, 4)
}

fn draw_snail(brush: Brush) {
  brush.line("M19 0L16-13M23 0L27-12", ink, 2)
  brush.shape("M-27 17Q-14 7 10 7Q13-5 21-4Q29-2 25 10Q23 17 14 17Z", 0xf3dfa6)
  brush.shape(oval(-4, -1, 16, 16), 0xcf7f5e)
  brush.line("M-4-1a3 3 0 0 1 5 3a7 7 0 0 1-13-3a10 10 0 0 1 18-5", 0x6f3d34, 2)
  for eye in [point(16, -14), point(27, -13)] { draw_eye(brush, eye) }
}

fn draw_gnome(brush: Brush, seconds: F64) {
  step = 5.0 * (seconds * 8.0).sin()
  for x in [2.0 - step, 2.0 + step] { brush.shape(oval(x, 30, 9, 4), 0x5a3a2e) }
  brush.shape("M-11 2H11Q20 16 16 27H-16Q-20 16-11 2Z", 0x3f7fdb)
  brush.line("M-16 20H16", 0x3a2a2a, 4)
  brush.shape(oval(1, -4, 13, 11), 0xffcfa8)
  brush.shape("M-11-2Q2 5 15-1Q18 14 5 22Q-11 14-11-2Z", white)
  brush.shape("M-14-7Q-12-26-10-37Q6-28 15-11Z", 0xe8413c)
  brush.shape(oval(12, -2, 4.5, 4), 0xff9f8c)
  draw_eye(brush, point(4, -5))
}
