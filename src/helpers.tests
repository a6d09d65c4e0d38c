// What the scenes share.
import test_tabs { BrowserTab, css }

// The text of each cell in a table's body, by row.
pub fn rows(tab: BrowserTab, table: Str = "table") -> List<List<Text>> {
  List.filled_by(tab.count(css("{table} tbody tr")), i => {
    tab.texts(css("{table} tbody tr:nth-child({i + 1}) > *"))
  })
}
