// A helper that lays a page out as the first version did.
import /src/bitmap { Bitmap }
import /src/drawing { bitmap_by }
import /src/layout
import /src/picture { Picture }
import ./page { Layout }

pub fn layout_of(dots: Bitmap) -> Layout {
  layout.Layout { marks, line_sizes } = layout.of(Picture.of(dots))
  var marked = Bitmap.blank(dots.width, dots.height)
  for mark in marks { marked.stamp(mark.dots, mark.x, mark.y) }
  backdrop =
    bitmap_by(dots.width, dots.height, (x, y) => dots.is_black(x, y) and not marked.is_black(x, y))
  Layout { marks, line_sizes, backdrop }
}
