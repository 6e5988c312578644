import ../rules/gardens
import ../rules/geometry { Rect }

// It's a hair smaller than the room that's allowed, so that rounding can't make neighbors overlap.
fn room_of(stand: Stand) -> Rect {
  (width, height) = (exhibit_width * stand.scale, exhibit_height * stand.scale)
  Rect.around(stand.foot - point(0, height / 2.0), width - 0.001, height - 0.001)
}

test "there's room for every sculpture that he could make, and none hides another" {
  most = gardens.all.sum(garden => garden.things.size) + 1
  for count in 0..=most {
    rooms = arrange(count).map(room_of)
    expect rooms.size == count
    for i, room in rooms {
      expect gallery.has(point(room.left, room.top)) and gallery.has(point(room.right, room.bottom))
      expect not rooms[..i].any(other => other.overlaps(room))
    }
  }
}
