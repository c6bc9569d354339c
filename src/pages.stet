// Long lists are shown a page at a time, starting from the newest.

const page_size = 20

// Fetch this many rows for a page. The extra one shows whether there's more.
pub const rows_to_fetch = page_size + 1

// `rows` has each row's number and line, newest first. `command` is what lists them. A page
// can be empty when its list isn't, so callers word an empty list themselves.
pub fn render(heading: Str, rows: [(Int, Text)], command: Str) -> Text {
  if rows.is_empty() {
    return "{heading}\n  None that old. For the newest: {command}"
  }

  shown = rows.first_items(page_size)
  var page = copy heading
  for (_, line) in shown { page.add("\n  {line}") }
  if rows.size > page_size {
    page.add("\nFor older ones: {command} {rows[page_size - 1].0}")
  }

  page
}
