// Draws the fabric that a program knits, in its true proportions.

import ./blocks
import ./color { Rgb }
import ./picture { Picture }
import ./png
import ./program { Program, StitchShape }

// These are in pixels. A zoom is the width of one stitch.
const preferred_side = 2000
const max_zoom = 16
const min_textured_zoom = 6
const min_textured_row = 4.0

// How far the middle of a stitch's V dips below its tips, in rows.
const dip = 0.8

// How much darker the fabric is where two strands meet.
const shadow_depth = 0.3

// What one column of pixels shows, within any stitch.
data Strand { lift: F64, brightness: F64 }

// The size of a preview, in pixels.
data Layout { zoom: Size, height: Size, row_height: F64 }

fn Layout.of(program: Program) -> Layout {
  (stitch, row_count) = (program.setup.stitch, program.rows.size)
  zoom = zoom_for(program.setup.width, row_count, stitch)
  height = (row_count * zoom * stitch.height).ceil_div(stitch.width)
  Layout { zoom, height, row_height: F64(height) / F64(row_count) }
}

// Stitches that are too small to show as Vs are drawn as plain blocks.
fn Layout.is_textured(self) -> Bool {
  @zoom >= min_textured_zoom and @row_height >= min_textured_row
}

// Returns a PNG of what `draw` shows.
pub fn png_of(program: Program) -> List<u8> {
  layout = Layout.of(program)
  if layout.is_textured() { return png.encode(draw(program)) }

  top = program.rows.size - 1
  compressed = blocks.compress(program, layout.zoom, layout.height, y => {
    top - ((F64(y) + 0.5) / layout.row_height).to_int_clamped(0, top)
  })

  png.file_of(program.setup.width * layout.zoom, layout.height, compressed)
}

pub fn draw(program: Program) -> Picture {
  setup = program.setup
  row_count = program.rows.size
  layout = Layout.of(program)
  Layout { zoom, height, row_height } = layout
  width = setup.width * zoom
  is_textured = layout.is_textured()
  strands = List.filled_by(zoom, x => {
    if is_textured {
      strand_at((F64(x) + 0.5) / F64(zoom))
    } else {
      Strand { lift: 0.0, brightness: 1.0 }
    }
  })

  var levels = List.filled(3 * width * height, u8(0))
  levels.parallel_chunks(3 * width, (start, edit line) => {
    for x, strand in strands {
      // The Vs leave notches along the top and bottom edges, which the nearest row fills.
      from_top = (F64(start / line.size) + 0.5) / row_height + strand.lift
      row = program.rows[row_count - 1 - from_top.to_int_clamped(0, row_count - 1)]
      brightness = if is_textured {
        strand.brightness * rounded(from_top - from_top.floor())
      } else {
        1.0
      }

      scale = (brightness * 256.0).to_int_clamped(0, 256)
      for column, carrier in row.stitches {
        dimmed(setup.stock[row.loaded[carrier]].color, scale).put(edit line, column * zoom + x)
      }
    }
  })

  Picture { width, height, levels }
}

// Large programs are drawn smaller, but never so small that a stitch would be lost.
fn zoom_for(width: Size, rows: Size, stitch: StitchShape) -> Int {
  require width > 0
  claim result >= 1 and result * stitch.height >= stitch.width

  longer_side = max(width, rows * stitch.height / stitch.width)
  max(min(preferred_side / longer_side, max_zoom), Int(stitch.width).ceil_div(stitch.height))
}

// `across` goes from 0 at a stitch's left edge to 1 at its right.
fn strand_at(across: F64) -> Strand {
  from_middle = (2.0 * across - 1.0).abs()
  Strand { lift: (from_middle - 0.5) * dip, brightness: rounded(from_middle) }
}

// The brightness across a strand, from 0 to 1. Its middle half has the yarn's exact color.
fn rounded(position: F64) -> F64 {
  edge = max(4.0 * (position - 0.5).abs() - 1.0, 0.0)
  1.0 - shadow_depth * edge * edge
}

// `scale` is in 256ths.
fn dimmed(color: Rgb, scale: Int) -> Rgb {
  require 0 <= scale <= 256

  Rgb {
    red: u8(scale * color.red / 256),
    green: u8(scale * color.green / 256),
    blue: u8(scale * color.blue / 256),
  }
}
