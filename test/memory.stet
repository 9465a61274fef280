// Checks that drawing a label takes little more memory than its image, which only the built code
// shows.
import tasks
import /lettering { Label, render_on }

// What drawing may take besides the image.
const spare_bytes = 64 << 20

// Draws a label with only that much memory, and checks that its ends are those of smaller labels.
fn draw_in_its_room(label: Label, text: Str, size: F64) {
  limits = tasks.Limits { memory: label.width * label.height + spare_bytes }
  is_right = tasks.isolated(limits: limits, () => {
    pixels = render_on(label, text, size).pixels
    (width, height) = (min(label.width, 2000), min(label.height, 2000))
    (x, y) = (label.width - width, label.height - height)
    first = Label { ..label, width, height }
    last = Label { width, height, left: label.left - F64(x), baseline: label.baseline - F64(y) }
    crop(pixels, label.width, 0, first) == render_on(first, text, size).pixels
      and crop(pixels, label.width, y * label.width + x, last) == render_on(last, text, size).pixels
  }) catch tasks.StopReport(report) {
    fail Stopped { label, size, report }
  }

  if not is_right { fail Differs { label, size } }
}

data Stopped { label: Label, size: F64, report: tasks.StopReport }
data Differs { label: Label, size: F64 }

fn crop(pixels: [u8], width: Int, start: Int, part: Label) -> List<u8> {
  List.filled_by(part.width * part.height, at => {
    pixels[start + at / part.width * width + at % part.width]
  })
}

fn main() {
  // The widest label that there can be, and a tall one that's inked from end to end.
  draw_in_its_room(
    Label { width: 1_000_000_000, height: 1, left: 0.0, baseline: 300.0 },
    "Jam",
    1001.0,
  )
  draw_in_its_room(Label { width: 1, height: 20_000_000, left: -2e7, baseline: 2e7 }, "W", 1e8)

  Console.print("every label was drawn in little more memory than its image")
}
