// Where parts of the world are on the screen.
import shading { Vec2 }
import test_tabs { BoundingBox, BrowserTab, TestColor, css }
import ../../picture/camera { Camera }
import ./tabs { Screen }

// A box of the world, in cells.
pub data Area { from: Vec2, to: Vec2 }

pub fn Area.around(points: [Vec2]) -> Area {
  var area = Area { from: points[0], to: points[0] }
  for point in points {
    area = Area { from: area.from.min(point), to: area.to.max(point) }
  }

  area
}

pub fn Area.in_pixels(self, camera: Camera, screen: Screen) -> BoundingBox {
  view = camera.view(F32(screen.0) / F32(screen.1))
  scale = F32(screen.1) / view.size.y
  (corner, size) = ((@from - view.top_left) * scale, (@to - @from) * scale)
  BoundingBox { x: F64(corner.x), y: F64(corner.y), width: F64(size.x), height: F64(size.y) }
}

pub fn color_seen_by(tab: BrowserTab, camera: Camera, screen: Screen, point: Vec2) -> TestColor {
  at = Area.around([point]).in_pixels(camera, screen)
  tab.color_at(css("canvas"), at.x, at.y)
}

pub fn is_inside(inner: BoundingBox, outer: BoundingBox) -> Bool {
  outer.x <= inner.x
    and inner.x + inner.width <= outer.x + outer.width
    and outer.y <= inner.y
    and inner.y + inner.height <= outer.y + outer.height
}

pub fn are_apart(boxes: [BoundingBox]) -> Bool {
  boxes.all(box => boxes.count(other => box.overlaps(other)) == 1)
}
