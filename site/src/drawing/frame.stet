// How a face is placed in a picture. A picture's coordinates are inches too, but its y runs down.
import ../rules/geometry { Point, Rect }

// `unit` is how many inches make a thousandth of the picture's width. Text and handles are sized by
// it, so that they look the same on a shed as on a barn.
pub data Frame { area: Rect, unit: F64 }

const tallest = 640.0

// The margin is in units.
pub fn Frame.around(bounds: Rect, margin: F64 = 64.0) -> Frame {
  (width, height) = (F64(max(bounds.width(), 120)), F64(bounds.height()))
  unit = max(width / (1000.0 - 2.0 * margin), height / (tallest - 2.0 * margin))
  beside = whole((1000.0 * unit - F64(bounds.width())) / 2.0)
  area = Rect {
    ..bounds.grown(whole(margin * unit)),
    left: bounds.left - beside,
    right: bounds.right + beside,
  }

  Frame { area, unit }
}

pub fn view_box(area: Rect) -> Text { "{area.left} {-area.top} {area.width()} {area.height()}" }

// Where on the roof the pointer is. The browser centers the picture in its element.
pub fn Frame.point_of(self, event: PointerEvent) -> Point {
  scale = @inches_per_pixel(event)
  x = F64(@area.left + @area.right) / 2.0 + (event.x - event.width / 2.0) * scale
  y = F64(@area.bottom + @area.top) / 2.0 - (event.y - event.height / 2.0) * scale
  Point(whole(x), whole(y))
}

// How many inches the pointer may miss by. A finger is less exact than a mouse.
pub fn Frame.slack_of(self, event: PointerEvent) -> Size {
  max(whole(@inches_per_pixel(event) * (if event.touch { 12.0 } else { 7.0 })), 2)
}

fn Frame.inches_per_pixel(self, event: PointerEvent) -> F64 {
  max(F64(@area.width()) / event.width, F64(@area.height()) / event.height)
}

fn whole(inches: F64) -> Int { inches.round().to_int_clamped(-9999, 9999) }

pub fn points_text(points: [Point]) -> Text {
  points.map(point => "{point.x},{-point.y}").join(" ")
}

pub fn path_text(rects: [Rect]) -> Text {
  rects.map(rect => "M{rect.left} {-rect.bottom}H{rect.right}V{-rect.top}H{rect.left}Z").join("")
}
