// What every drawing on the page needs: a sharp canvas, a frame loop and a few plain strokes.
import browser
import math { tau }
import vectors { vec2 }
import ./geometry { V2 }
import ./leather { Dye }

pub type Pen = CanvasRenderingContext2D

pub const thread = "#fff3d6"
pub const ink = "#2b1d14"

// `size` is in CSS pixels, and `seconds` is the time since the last frame.
pub data Frame { pen: Pen, size: V2, seconds: F64, was_wiped: Bool }

pub fn animate(canvas: HTMLCanvasElement, show: fn(Frame)) {
  pen = canvas.get_context("2d") else return
  var last_frame = await Window.next_frame()
  loop {
    now = await Window.next_frame()

    // A hidden tab gets no frames, so a long gap counts as a short one.
    show(fit(canvas, pen, min(now - last_frame, 100.0) / 1000.0))
    last_frame = now
  }
}

// Gives the canvas a pixel for each one of the screen's.
fn fit(canvas: HTMLCanvasElement, pen: Pen, seconds: F64) -> Frame {
  size = vec2(F64(max(canvas.client_width, 1)), F64(max(canvas.client_height, 1)))
  density = window.device_pixel_ratio
  width = (size.x * density).round().to_int_clamped(1, 16384)
  height = (size.y * density).round().to_int_clamped(1, 16384)
  was_wiped = canvas.width != width or canvas.height != height
  if was_wiped {
    canvas.width = width
    canvas.height = height
  }

  pen.set_transform(density, 0, 0, density, 0, 0)
  Frame { pen, size, seconds, was_wiped }
}

pub fn prefers_stillness() -> Bool { Window.matches_media("(prefers-reduced-motion: reduce)") }

// The usual thread wouldn't show on cream.
pub fn thread_for(dye: Dye) -> Literal {
  if dye == :cream { "#a9825a" } else { thread }
}

// A dye at a brightness, where 1 leaves it as it is.
pub fn shade(dye: Dye, brightness: F64) -> Text {
  // Even the darkest leather has a sheen.
  sheen = max(brightness - 0.85, 0.0) * 70.0
  channels =
    [dye.red, dye.green, dye.blue].map(level => (F64(level) * brightness + sheen).to_fixed(0))
  "rgb({channels.join(" ")})"
}

// Adds a closed outline to the pen's path.
pub fn add_outline(pen: Pen, points: [V2]) {
  for i, point in points {
    if i == 0 { pen.move_to(point.x, point.y) } else { pen.line_to(point.x, point.y) }
  }

  pen.close_path()
}

pub fn add_line(pen: Pen, from: V2, to: V2) {
  pen.move_to(from.x, from.y)
  pen.line_to(to.x, to.y)
}

pub fn stroke(pen: Pen, color: Str, width: F64) {
  pen.stroke_style = color
  pen.line_width = width
  pen.line_cap = :round
  pen.line_join = :round
  pen.stroke()
}

pub fn line(pen: Pen, from: V2, to: V2, color: Str, width: F64) {
  pen.begin_path()
  add_line(pen, from, to)
  stroke(pen, color, width)
}

pub fn box(pen: Pen, x: F64, y: F64, width: F64, height: F64, color: Str) {
  pen.fill_style = color
  pen.fill_rect(x, y, width, height)
}

pub fn polygon(pen: Pen, points: [V2], color: Str) {
  pen.begin_path()
  add_outline(pen, points)
  pen.fill_style = color
  pen.fill()
}

pub fn disc(pen: Pen, center: V2, radius: F64, color: Str) {
  pen.begin_path()
  pen.arc(center.x, center.y, radius, 0, tau)
  pen.fill_style = color
  pen.fill()
}

pub fn oval(pen: Pen, center: V2, half_width: F64, half_height: F64, color: Str) {
  pen.begin_path()
  pen.ellipse(center.x, center.y, half_width, half_height, 0, 0, tau)
  pen.fill_style = color
  pen.fill()
}

pub fn write(pen: Pen, text: Str, center: V2, height: F64, color: Str) {
  pen.font = "700 {height.to_fixed(1)}px Helvetica, Arial, sans-serif"
  pen.text_align = :center
  pen.text_baseline = :middle
  pen.fill_style = color
  pen.fill_text(text, center.x, center.y)
}
