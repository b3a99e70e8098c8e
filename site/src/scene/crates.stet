// Crates, as they're stacked on trucks and heaped on the rim of each plaza.
import math { pi }
import shading { direction, saturate }
import ../map/atlas { Atlas, plaza_radius }
import ../rules/network { Place }
import ./palette { famine, ink, paint }
import ./sketch { Sketch, Stand }

// Each box in the picture stands for this many crates, and a smaller box for the remainder.
pub const crates_per_box = 10
const box_size: F32 = 8

const wood = paint(0xf2b04e)
const batten = paint(0x9a5d24)

// A heap or a stack that's any larger is drawn at this size, so that the map can still be seen.
const most_in_heap = 640
const most_in_stack = 60

// The column and row of each box in a heap, in an order that makes a mound at every size.
const heap_slots: List<(Int, Int)> = List
  .filled_by(81 * 16, k => (k % 81 - 40, k / 81))
  .sorted_by(((column, row)) => 2 * column.abs() + 5 * row)

// A crate that's owed is an empty red frame.
fn add_box(
  edit sketch: Sketch,
  stand: Stand,
  base: (F32, F32),
  fullness: F32,
  is_owed: Bool = false,
) {
  size = box_size * saturate(fullness).sqrt() * 0.96
  (frame, face) = if is_owed { (famine, ink) } else { (batten, wood) }
  inner = size * (if is_owed { 0.52 } else { 0.72 })
  sketch.block(stand, base, (size, size), frame)
  sketch.block(stand, (base.0, base.1 + (size - inner) / 2), (inner, inner), face)
}

fn stack_columns(crates: Int) -> Int {
  if crates > 45 { 3 } else { 2 }
}

pub fn stack_width(crates: Int) -> F32 { F32(stack_columns(crates)) * box_size }

pub fn add_stack(edit sketch: Sketch, stand: Stand, crates: Int) {
  boxes = F32(crates) / crates_per_box
  columns = stack_columns(crates)
  for k in 0..boxes.ceil().to_int_clamped(0, most_in_stack) {
    x = F32(k % columns) - F32(columns - 1) / 2
    add_box(edit sketch, stand, (x * box_size, F32(k / columns) * box_size), boxes - F32(k))
  }
}

// A site's stock, or its debts if it has run out.
pub fn add_heap(edit sketch: Sketch, atlas: Atlas, place: Place, net_stock: F32) {
  boxes = net_stock.abs() / crates_per_box
  for k, (column, row) in heap_slots[..boxes.ceil().to_int_clamped(0, most_in_heap)] {
    radius = plaza_radius(place.tier) + 1 + F32(row) * box_size
    angle = F32(column) * box_size / radius
    stand = Stand {
      foot: atlas.center(place) + direction(angle - pi / 2) * radius,
      across: direction(angle),
    }

    add_box(edit sketch, stand, (0, 0), boxes - F32(k), is_owed: net_stock < 0)
  }
}
