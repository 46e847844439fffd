// How a test reads the page's words and figures, and the work that it has kept.
import test_tabs { BrowserTab, css }
import ../page/keeping
import ../work { Work }

// ## The tally

// Each row that's showing, such as "Settled: 100,000". An upright window shows only two.
pub fn tally_rows(tab: BrowserTab) -> List<Text> {
  tab.texts(css(".tally dt, .tally dd")).chunks(2).map(row => row.join(": "))
}

pub data Tally {
  waiting: Int,
  queuing: Int,
  on_the_road: Int,
  settled: Int,
  in_all: Int,
  meters_to_go: Int,
}

pub const at_rest: Tally = Tally {
  waiting: 0,
  queuing: 0,
  on_the_road: 0,
  settled: 100_000,
  in_all: 100_000,
  meters_to_go: 0,
}

pub fn tally(tab: BrowserTab) -> Tally {
  rows = tally_rows(tab)
  expect rows.size == 6
  Tally {
    waiting: figure_in(rows[0], "Waiting"),
    queuing: figure_in(rows[1], "Queuing"),
    on_the_road: figure_in(rows[2], "On the road"),
    settled: figure_in(rows[3], "Settled"),
    in_all: figure_in(rows[4], "In all"),
    meters_to_go: figure_in(rows[5], "Still to travel", unit: " m"),
  }
}

// The row has to be written in just this way.
fn figure_in(row: Str, label: Str, unit: Str = "") -> Int {
  figure = row.replace("{label}: ", "").replace(",", "").replace(" m", "").to_int()
    else panic("the row for {label} reads {row}")
  expect row == "{label}: {figure.with_commas()}{unit}"
  figure
}

// ## Words

pub fn caption(tab: BrowserTab) -> Text { tab.texts(css("figcaption")).join("") }

pub fn notices(tab: BrowserTab) -> List<Text> { tab.texts(css("[role=alert]")) }

// The name of the thumbnail that has the drop, as a screen reader has it.
pub fn thumbnail_with_drop(tab: BrowserTab) -> Text {
  tab.name_of(css(".pictures [aria-current=true]:has(.frame > svg)"))
}

// What a screen reader is told in place of the strip's arrows.
pub fn spoken_tour(tab: BrowserTab) -> Text { tab.texts(css(".pictures .sr-only")).join("") }

// ## What's kept

// It's none if nothing has been saved.
pub fn kept_bytes(tab: BrowserTab) -> List<u8>? { (try tab.stored_file(keeping.file_name)).body }

pub fn kept_work(tab: BrowserTab) -> Work? {
  work.decode(try kept_bytes(tab)) else panic("what's kept is damaged")
}
