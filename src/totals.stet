// What's kept of a closed day. Each view is counted at every level of detail, so that a report
// reads one row for each thing that it has to tell apart, and no more.
import time { Date }
import ./source { Channel, Source }
import ./tally { Tally }
import ./visits { Trail }

// A case's name is part of the stored keys, so don't rename one.
pub table Detail  | has_page: Bool | has_source: Bool {
  whole_day       | false          | false
  page            | true           | false
  source          | false          | true
  page_and_source | true           | true
}

pub table detail_for(needs_page: Bool, needs_source: Bool) -> Detail {
  false | false => :whole_day
  true  | false => :page
  false | true  => :source
  true  | true  => :page_and_source
}

// The site's id, the date, the detail's name, the page, the source's name and the channel's name.
// The parts that the detail doesn't have are "".
pub type TotalKey = (Text, Date, Text, Text, Text, Text)

pub fn add_trail(
  edit totals: Map<TotalKey, Tally>,
  site_id: Str,
  date: Date,
  visitor: u64,
  trail: Trail,
) {
  for view in trail.counted_views() {
    for detail in Detail.all {
      page = if detail.has_page { view.page } else { "" }
      name = if detail.has_source { view.source.name[..] } else { "" }
      channel = if detail.has_source { view.source.channel.name } else { "" }
      key: TotalKey = (site_id, date, detail.name, page, name, channel)
      totals.get_or_insert_by(key, () => Tally()).count(visitor, view.part)
    }
  }
}

pub fn is_whole_day(key: TotalKey) -> Bool { key.2 == Detail.whole_day.name }

pub fn page_in(key: TotalKey) -> Str? {
  if key.3.is_empty() { none } else { key.3 }
}

pub fn source_in(key: TotalKey) -> Source? {
  if key.5.is_empty() { return none }
  Source { name: key.4, channel: Channel.from_name(key.5) else panic("no channel is ever renamed") }
}
