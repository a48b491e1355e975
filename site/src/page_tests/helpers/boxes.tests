// Where things are in the window.
import shading { vec2 }
import test_tabs { BoundingBox, BrowserTab, css }
import ../../scene/layout { counter_y, outer_half_width, rim_y }
import ./pointing { pixel }

// Where the whole glass is in the window.
pub fn glass_box(tab: BrowserTab) -> BoundingBox {
  top = tab.bounding_box(css("canvas")).y
  (left, rim) = pixel(tab, vec2(-outer_half_width, rim_y))
  (right, base) = pixel(tab, vec2(outer_half_width, counter_y))
  BoundingBox { x: left, y: top + rim, width: right - left, height: base - rim }
}

pub fn expect_apart_within(boxes: [BoundingBox], width: Int, height: Int) {
  for i, box in boxes {
    expect box.x >= 0.0 and box.x + box.width <= F64(width)
    expect box.y >= 0.0 and box.y + box.height <= F64(height)
    expect boxes[..i].all(other => not box.overlaps(other))
  }
}
