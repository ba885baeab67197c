// The sizes, in pixels, that both the code and the style sheets need. style.css has the only copy
// of each, and the build reads it from there.
const style_sheet: Str = embed "../style.css"

pub const row_height = pixels("--row-height")
pub const gutter_width = pixels("--gutter-width")
pub const scores_strip = pixels("--scores-strip")
pub const row_margin = pixels("--row-margin")
pub const detail_room = pixels("--detail-room")

fn pixels(property: Str) -> Int {
  [_, rest] = style_sheet.split_text("{property}: ") else panic("style.css must set a size once")
  rest.cut_text("px;").0.to_int() else panic("a size must be a whole number of pixels")
}
