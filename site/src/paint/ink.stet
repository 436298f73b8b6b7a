// The colors and strokes that all the drawings share.
import browser
import math { tau }
import ../rules/fleet { Side }
import ./layout { Spot }

pub type Pen = CanvasRenderingContext2D

pub const black = "#26221c"
pub const paper = "#f6ecd4"

pub const serif =
  `"Iowan Old Style", "Palatino Linotype", Palatino, Georgia, "Liberation Serif", serif`

pub fn color(side: Side, opacity: F64 = 1.0) -> Text {
  if side == :west { "rgb(190 52 36 / {opacity})" } else { "rgb(38 62 150 / {opacity})" }
}

// Gives the canvas a pixel for each of the screen's, and returns a pen that draws at a chart's
// size.
pub fn fitted_pen(canvas: HTMLCanvasElement) -> Pen? {
  pixels = (F64(canvas.client_width) * window.device_pixel_ratio).to_int_clamped(1, 4096)
  lines = (F64(pixels) * layout.height / layout.width).round().to_int_clamped(1, 4096)
  if canvas.width != pixels { canvas.width = pixels }
  if canvas.height != lines { canvas.height = lines }

  pen = try canvas.get_context("2d")
  pen.reset_transform()
  pen.scale(F64(pixels) / layout.width, F64(lines) / layout.height)
  pen
}

pub fn trace_line(pen: Pen, spots: [Spot]) {
  pen.begin_path()
  for spot in spots { pen.line_to(spot.x, spot.y) }
}

pub fn trace_loop(pen: Pen, spots: [Spot]) {
  trace_line(pen, spots)
  pen.close_path()
}

pub fn trace_circle(pen: Pen, center: Spot, radius: F64) {
  pen.begin_path()
  pen.arc(center.x, center.y, radius, 0, tau)
}

pub fn fill(pen: Pen, paint: Str) {
  pen.fill_style = paint
  pen.fill()
}

pub fn stroke(pen: Pen, paint: Str, width: F64, dash: F64 = 0.0, gap: F64 = 0.0) {
  pen.stroke_style = paint
  pen.line_width = width
  pen.line_join = :round
  pen.line_cap = :round
  pen.set_line_dash([dash, gap])
  pen.stroke()
}

// Writes text centered on a spot. `font` is a style and a size, such as "bold 16px".
pub fn write(pen: Pen, text: Str, at: Spot, font: Str, paint: Str, halo: Str? = none) {
  pen.font = "{font} {serif}"
  pen.text_align = :center
  pen.text_baseline = :middle
  if halo is some(outline) {
    pen.stroke_style = outline
    pen.line_width = 5
    pen.set_line_dash([0.0, 0.0])
    pen.stroke_text(text, at.x, at.y)
  }

  pen.fill_style = paint
  pen.fill_text(text, at.x, at.y)
}
