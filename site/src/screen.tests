const style_sheet: Str = embed "../style.css"
const desk_sheet: Str = embed "desk.css"
const map_sheet: Str = embed "map.css"
const masthead_sheet: Str = embed "masthead.css"
const outlook_sheet: Str = embed "outlook_panel.css"

fn size_queries(sheet: Str) -> List<Text> {
  sheet.lines()
    .filter_map(line => Text(try line.strip_prefix("@media ")?.strip_suffix(" \{")))
    .filter(query => not query.contains("prefers-reduced-motion"))
}

test "the style sheets agree with the code on which screens are narrow or short" {
  for sheet in [style_sheet, map_sheet, masthead_sheet] {
    expect size_queries(sheet) == [Text(narrow)]
  }

  expect size_queries(desk_sheet) == [Text(narrow), "{short} and (min-width: 36rem)"]
  expect size_queries(outlook_sheet) == [Text(phone)]
}
