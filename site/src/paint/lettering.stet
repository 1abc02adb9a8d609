// Every word and number on a canvas is written through this port, so that a test can read it back.
import browser

pub port Lettering {
  write(pen: CanvasRenderingContext2D, text: Str, x: F64, y: F64)
}

pub data CanvasLettering {}

pub CanvasLettering is Lettering {
  fn write(self, pen: CanvasRenderingContext2D, text: Str, x: F64, y: F64) {
    pen.fill_text(text, x, y)
  }
}
