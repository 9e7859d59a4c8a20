// Finds a pixel of a rectangle that the rectangles on top of it leave uncovered.
import ./geometry { Area, covers }

pub data Point { x: Int, y: Int }

// Returns none if `above` covers all of `area`. It jumps from edge to edge, so large rectangles
// take no longer than small ones.
pub fn uncovered_point(area: Area, above: [Area]) -> Point? {
  claim match result {
    some(point) => area.has(point.x, point.y) and not covers(above, point.x, point.y)
    none => every y in area.top..area.bottom {
      every x in area.left..area.right { covers(above, x, y) }
    }
  }

  var top = area.top
  while top < area.bottom {
    // The rectangles that cover this row also cover those below it, until one of them ends.
    var left = area.left, bottom = area.bottom
    while left < area.right {
      invariant top < bottom and every y in top..bottom {
        every x in area.left..left { covers(above, x, y) }
      }

      cover = above.first_where(other => other.has(left, top)) else return Point { x: left, y: top }
      (left, bottom) = (cover.right, min(bottom, cover.bottom))
    }

    top = bottom
  }

  none
}
