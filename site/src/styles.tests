// Whether layout.css's table of window sizes is true of the style sheets.
import ./map/lens { widest_narrow_window }

const layout_sheet: [u8] = embed "../layout.css"
const main_sheet: [u8] = embed "../style.css"
const panel_files = embed "panels/"

// Each query in the table, with each of the sheets on its row.
fn listed_queries() -> List<(Text, Text)> {
  var listed = List<(Text, Text)>()
  for line in layout_sheet.utf8_lossy().lines() {
    ["", _, query, sheets, _] = line.split('|').list().map(cell => Text(cell.trim())) else continue
    if query == "Query" { continue }
    for sheet in sheets.words() { listed.push((query, sheet)) }
  }

  listed
}

fn queries_in(name: Str, sheet: [u8]) -> List<(Text, Text)> {
  var found = List<(Text, Text)>()
  for line in sheet.utf8_lossy().lines().filter(line => line.contains("@media")) {
    for part in line.split('(').list()[1..] { found.push((part.cut(')').0, name)) }
  }

  found
}

test "layout.css lists every media query, with just the sheets that have it" {
  var found = queries_in("layout.css", layout_sheet) + queries_in("style.css", main_sheet)
  for (name, bytes) in panel_files {
    if name.ends_with(".css") { found.append(queries_in(name, bytes)) }
  }

  expect found.sorted() == listed_queries().sorted()
}

test "the top bar wraps at the width at which the map leaves it room for two rows" {
  expect listed_queries()
    .has(("max-width: {widest_narrow_window.to_int_clamped()}px", "top_bar.css"))
}
