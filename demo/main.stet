// A program that uses the package. It shows a label in the terminal, or saves it as a picture.
import cli
import io
import lettering { Image }

// Draws a line of text.
data Options {
  size: F64 = 16.0,  // the text's size in pixels
  out: cli.File?,    // save a PGM picture instead of printing
  text: Text,
}

Options is cli.Cli { text as "TEXT" }

// From clear to fully inked.
const shades = " .:-=+*#%@"

// A terminal's cells are about twice as tall as they're wide, so each pixel takes two.
fn print_image(image: Image) {
  for y in 0..image.height {
    var line = ""
    for ink in image.pixels[y * image.width..(y + 1) * image.width] {
      shade = Char(shades[Int(ink) * shades.size / 256])
      line.add("{shade}{shade}")
    }

    Console.print(line.trim_end())
  }
}

fn main() -> u8 {
  options = cli.read<Options>("demo") catch e { return cli.report(e) }
  image = lettering.render(options.text, options.size)
  if options.out is some(file) { io.save(file.path(), image.to_pgm()) } else { print_image(image) }
  0
}
