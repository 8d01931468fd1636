// Turns a report's JSON into short lines, for tests to compare.
import json

// The total's views, visits, bounces and visitors, as in "7 4 2 ~3". With a goal, it goes on to
// `reached` and the converters.
pub fn total_line(report: Str) -> Text { numbers_of(json.parse(report).at("total")) }

// Each row's labels, and then the same numbers.
pub fn row_lines(report: Str) -> List<Text> {
  json.parse(report).at("rows").items().map(row => {
    labels = ["date", "page", "channel", "source"].filter_map(name => row.at(name).as_text())
    "{labels.join(" ")} {numbers_of(row)}"
  })
}

fn numbers_of(figures: json.Node) -> Text {
  counts = ["views", "visits", "bounces"].map(name => "{figures.at(name).int()}")
  usual = "{counts.join(" ")} ~{figures.at("unique_visitors").at("estimate").int()}"
  conversions = figures.at("conversions").opt_int() else return usual
  reached = figures.at("reached").items().map(visits => visits.int())
  expect reached.last() == conversions  // So the line needn't show both.
  "{usual} {reached} ~{figures.at("unique_converters").at("estimate").int()}"
}
