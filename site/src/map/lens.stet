// How the map sits in the window. A pixel here is one of CSS's.
import shading { Camera2d, Vec2, vec2 }
import ./atlas { Atlas }

const most_zoom: F32 = 5

// The room that the panels take. layout.css has the measures that only their styles need.
const one_row_header: F32 = 54
const two_row_header: F32 = 84
const gap_below_header: F32 = 12
const wide_advice: F32 = 44
const narrow_advice: F32 = 56
const bills_strip: F32 = 58
const plain_sidebar: F32 = 256
const sidebar_with_books: F32 = 480

// Some of the panels' styles change at this width too, and layout.css lists them.
pub const widest_narrow_window: F32 = 900

// A window that's no wider than this has no sidebar, even on its side.
const too_narrow_for_sidebar: F32 = 560

// On a smaller map than this, the plates have room for the figures but not the names.
fn least_scale_for_names(atlas: Atlas) -> F32 {
  if atlas.is_tall { 0.195 } else { 0.3 }
}

fn scale_to_fit(atlas: Atlas, room: Vec2) -> F32 {
  fit = room / atlas.size()
  min(fit.x, fit.y)
}

fn fits_with_names(atlas: Atlas, room: Vec2) -> Bool {
  scale_to_fit(atlas, room) >= least_scale_for_names(atlas)
}

// `pan` is how many pixels the middle of the map has been dragged by. `shows_books` is whether the
// books are open.
pub data Lens {
  window: Vec2 = vec2(1280, 720),
  zoom: F32 = 1,
  pan: Vec2 = Vec2.zero(),
  shows_books: Bool = false,
}

fn Lens.is_narrow(self) -> Bool { @window.x <= widest_narrow_window }

pub fn Lens.header_height(self) -> F32 {
  if @is_narrow() { two_row_header } else { one_row_header }
}

fn Lens.map_top(self) -> F32 { @header_height() + gap_below_header }

pub fn Lens.charts_height(self) -> F32 { (@window.y * 0.18).clamp(84, 180).round() }

// A narrow window has no room for the whip.
pub fn Lens.chart_columns(self) -> Int {
  if @is_narrow() { 5 } else { 6 }
}

// A column to the right of the map holds the bills and the card, so that they hide no site. In a
// window that has no room for one, they go below the map.
pub fn Lens.has_sidebar(self) -> Bool {
  not @is_narrow() or @window.x > max(@window.y, too_narrow_for_sidebar)
}

// On a desk, the sidebar widens to hold the books. Elsewhere they cover the map.
pub fn Lens.has_books_in_sidebar(self) -> Bool { @shows_books and not @is_narrow() }

pub fn Lens.sidebar_width(self) -> F32 {
  if @has_books_in_sidebar() { return sidebar_with_books }
  if @has_sidebar() { plain_sidebar } else { 0 }
}

pub fn Lens.bills_height(self) -> F32 {
  if @has_sidebar() { 0 } else { bills_strip }
}

pub fn Lens.advice_height(self) -> F32 {
  if @is_narrow() { narrow_advice } else { wide_advice }
}

// The pixels that are left for the map, with the commentary below it.
fn Lens.room(self) -> Vec2 {
  below = @advice_height() + @bills_height() + @charts_height()
  (@window - vec2(@sidebar_width(), @map_top() + below)).max(vec2(50, 50))
}

// The tall map is nearly square, so it suits a room that's a little wider than it's high. An
// upright window also has it if only that map has room for the names. Opening the books never turns
// the map.
pub fn Lens.atlas(self) -> Atlas {
  room = Lens { ..self, shows_books: false }.room()
  only_tall_has_names =
    fits_with_names(Atlas { is_tall: true }, room) and not fits_with_names(Atlas {}, room)
  Atlas { is_tall: room.y > room.x * 0.85 or (@window.y >= @window.x and only_tall_has_names) }
}

// Pixels for each unit of the map.
pub fn Lens.scale(self) -> F32 { scale_to_fit(@atlas(), @room()) * @zoom }

pub fn Lens.shows_names(self) -> Bool { @scale() >= least_scale_for_names(@atlas()) }

fn Lens.origin(self) -> Vec2 {
  vec2(0, @map_top()) + (@room() - @atlas().size() * @scale()) / 2 + @pan
}

// Follows a gesture that has `moved` to a pixel, and spread by `growth`. The map can only be
// dragged as far as it has grown, so it can't be lost.
pub fn Lens.follow(edit self, pixel: Vec2, moved: Vec2, growth: F32) {
  held = @to_map(pixel - moved)
  @zoom = (@zoom * growth).clamp(1, most_zoom)
  slack = @atlas().size() * (@scale() - @scale() / @zoom) / 2
  @pan = (@pan + pixel - @to_pixel(held)).max(slack * -1).min(slack)
}

// The pixel in the middle of the room.
fn Lens.middle(self) -> Vec2 { vec2(0, @map_top()) + @room() / 2 }

// Brings a point as near to the middle as the map can be dragged.
pub fn Lens.center_on(edit self, point: Vec2) {
  @follow(@middle(), @middle() - @to_pixel(point), 1)
}

// Keeps the zoom and what's in the middle, even if the map turns between wide and tall.
pub fn Lens.resize(edit self, window: Vec2) {
  held = @atlas().to_wide(@to_map(@middle()))
  @window = window
  @center_on(@atlas().from_wide(held))
}

// This keeps the zoom and what's in the middle too.
pub fn Lens.show_books(edit self, is_shown: Bool) {
  held = @to_map(@middle())
  @shows_books = is_shown
  @center_on(held)
}

pub fn Lens.to_pixel(self, point: Vec2) -> Vec2 { @origin() + point * @scale() }
pub fn Lens.to_map(self, pixel: Vec2) -> Vec2 { (pixel - @origin()) / @scale() }

pub fn Lens.camera(self) -> Camera2d {
  Camera2d { top_left: @to_map(Vec2.zero()), size: @window / @scale() }
}

test "the whole map shows between the header, the sidebar and the charts" {
  lens = Lens {
    window: each(vec2(1440, 900), vec2(390, 800), vec2(2500, 700)),
    shows_books: each(false, true),
  }

  (first, last) = (lens.to_pixel(vec2(1, 1)), lens.to_pixel(lens.atlas().size() - 1))
  expect first.x > 0 and first.y > lens.header_height()
  expect last.x < lens.window.x - lens.sidebar_width()
    and last.y < lens.window.y - lens.charts_height()
}

test "every upright window from 360 by 640 up has room for the names" {
  for height in 640..=1400 {
    for width in 360..=height {
      window = vec2(F32(width), F32(height))
      expect (window, Lens { window }.shows_names()) == (window, true)
    }
  }
}

test "zooming holds the point under the pointer, and zooming out shows the whole map again" {
  var lens = Lens {}
  pointer = vec2(500, 250)
  lens.follow(pointer, Vec2.zero(), 3)
  expect (lens.to_map(pointer) - Lens {}.to_map(pointer)).length() < 0.01
  expect lens.scale().is_near(Lens {}.scale() * 3, 0.001)
  lens.follow(pointer, vec2(900, 0), 0.01)
  expect lens == Lens {}
}

test "on a phone that's on its side, the map can't be dragged out of sight" {
  var lens = Lens { window: vec2(800, 360) }
  lens.follow(vec2(400, 170), Vec2.zero(), 5)
  for _ in 0..3 { lens.follow(vec2(750, 170), vec2(700, 0), 1) }
  expect lens.to_pixel(Vec2.zero()).x < lens.window.x
}

data Gesture { x: u8, y: u8, dx: i16, dy: i16, percent: u16 }

fn Lens.follow_gesture(edit self, gesture: Gesture) {
  pixel = @window * vec2(F32(gesture.x), F32(gesture.y)) / 255
  @follow(pixel, vec2(F32(gesture.dx), F32(gesture.dy)), F32(gesture.percent) / 100)
}

fn window_of(width: u16, height: u16) -> Vec2 {
  vec2(F32(width % 4000 + 1), F32(height % 4000 + 1))
}

test "whatever the window and the gestures, some of the map is where its middle was" (
  width: u16,
  height: u16,
  gestures: List<Gesture>,
) {
  var lens = Lens { window: window_of(width, height) }
  size = lens.atlas().size()
  middle = lens.to_pixel(size / 2)
  for gesture in gestures {
    lens.follow_gesture(gesture)
    seen = lens.to_map(middle)
    expect 0 <= seen.x <= size.x and 0 <= seen.y <= size.y
  }
}

// The point of the wide map that's where the middle of the whole map would be.
fn Lens.subject(self) -> Vec2 {
  @atlas()
    .to_wide(@to_map(Lens { ..self, zoom: 1, pan: Vec2.zero() }.to_pixel(@atlas().size() / 2)))
}

test "whatever the gestures, a window of any new size keeps the zoom and what's in the middle" (
  moves: List<(Gesture, u16, u16)>,
) {
  var lens = Lens {}
  for (gesture, width, height) in moves {
    lens.follow_gesture(gesture)
    (zoom, subject) = (lens.zoom, lens.subject())
    lens.resize(window_of(width, height))
    expect (lens.window, lens.zoom) == (window_of(width, height), zoom)
    expect (lens.subject() - subject).length() < 0.05
    expect zoom > 1 or lens == Lens { window: lens.window }
  }
}

test "whatever the gestures, opening and closing the books keeps the zoom and what's in the middle" (
  width: u16,
  height: u16,
  gestures: List<Gesture>,
) {
  var lens = Lens { window: window_of(width, height) }
  for gesture in gestures {
    lens.follow_gesture(gesture)
    (zoom, subject, atlas) = (lens.zoom, lens.subject(), lens.atlas())
    lens.show_books(not lens.shows_books)
    expect (lens.zoom, lens.atlas()) == (zoom, atlas) and (lens.subject() - subject).length() < 0.05
  }
}

test "zooming in on any corner of the map holds it still" {
  var lens = Lens { window: each(vec2(800, 360), vec2(390, 800), vec2(1024, 1000)) }
  corner = lens.atlas().size() * vec2(F32(each(0, 1)), F32(each(0, 1)))
  pixel = lens.to_pixel(corner)
  lens.follow(pixel, Vec2.zero(), 5)
  expect (lens.to_pixel(corner) - pixel).length() < 0.1
}
