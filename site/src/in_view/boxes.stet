// Measures what's drawn, in pixels from the window's top left corner, and scrolls the page. A
// selector belongs in the file of the view that draws its match, so other files ask that view.
import page { Rect }

pub fn box_of(selector: Str) -> Rect { page.rect(selector) else panic("{selector} is drawn") }

pub fn bottom(box: Rect) -> F64 { box.y + box.height }

pub fn right(box: Rect) -> F64 { box.x + box.width }

pub fn window_height() -> F64 { F64(Window.size().1) }

pub fn scroll_page_by(distance: F64) {
  Window.scroll("html", 0, pixels(distance - box_of("html").y))
}

// Nothing scrolls back past its start.
pub fn pixels(offset: F64) -> Int { offset.round().to_int_clamped(0, Int.max_value()) }
