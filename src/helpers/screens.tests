// Reading the page, and filling it in.
import test_tabs { BrowserTab, css }
import server/scenarios { TestClient }
import ./accounts { signed_in }

// Opens a screen just to read it. The tab is closed, since one that's left open makes a month's
// wait slow.
pub fn texts_at(reader: TestClient, path: Str, selector: Str) -> List<Text> {
  tab = reader.open_tab(path)
  texts = tab.texts(css(selector))
  tab.close()
  texts
}

// Gives the deadlines and the waits that application 1 shows, and then its badge in the list.
pub fn shown_to(reader: TestClient) -> List<Text> {
  tab = reader.open_tab("/applications/1")
  var lines = tab.texts(css(".deadline, .waits li"))
  tab.visit("/applications")
  lines.append(tab.texts(css(".open-cases .badge")))
  tab.close()
  lines
}

pub fn can_press_approve(name: Str = "admin") -> Bool {
  tab = signed_in(name).open_tab("/applications/1")
  is_enabled = tab.is_enabled("Approve")
  expect tab.is_enabled("Refuse")
  tab.close()
  is_enabled
}

// Each row of the screen's table, with " | " between its cells.
pub fn table_rows(tab: BrowserTab) -> List<Text> {
  cells = tab.texts(css("tbody td"))
  cells.chunks(tab.count(css("thead th"))).map(row => row.join(" | "))
}

pub const answer_cells = "tbody td:last-child"

pub fn answer_column(tab: BrowserTab) -> List<Text> { tab.texts(css(answer_cells)) }

// The bars of one day of the chart, counting Monday as 1.
pub fn bars_on(day: Int) -> Text { ".day:nth-child({day + 1}) .bar" }

pub fn enter_farm(tab: BrowserTab, number: Int, name: Str, acres: Str, travel: Str) {
  tab.click("Add a farm")
  tab.type("Name of farm {number}", name)
  tab.type("Acres of farm {number}", acres)
  tab.type("Travel minutes to farm {number}", travel)
}
