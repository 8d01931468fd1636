// Adds up the views that a question asks about, in all and in rows.
import format { Flat }
import json { Json }
import time { Date }
import ./source { Channel, Source }
import ./tally { Figures, Tally }
import ./totals { Detail, TotalKey }
import ./visits { Trail }

pub type Grouping = date | page | entry_page | source | channel

// Both dates are included. A filter that's none keeps every view.
pub data Question {
  from: Date,
  to: Date,
  page: Text? = none,
  source: Text? = none,
  channel: Channel? = none,
  by: Grouping? = none,
}

// The least detail of a closed day that answers the question.
pub fn Question.detail(self) -> Detail {
  totals.detail_for(
    needs_page: @page is not none or @by is some(:page | :entry_page),
    needs_source: @source is not none or @channel is not none or @by is some(:source | :channel),
  )
}

// What a row is about. It has just the fields that the grouping calls for.
data Label is Json {
  date: Date? = none,
  page: Text? = none,
  source: Text? = none,
  channel: Channel? = none,
}

pub data Row is Json { label: Flat<Label>, figures: Flat<Figures> }

pub type Report {
  pub readonly question: Question,
  total: Tally = Tally(),
  groups: Map<Label, Tally> = Map(),
}

pub fn Report.new(take question: Question) -> Report { Report { question } }

pub fn Report.add_trail(edit self, date: Date, visitor: u64, trail: Trail) {
  for view in trail.counted_views() {
    @add(date, view.page, view.source, tally => tally.count(visitor, view.part))
  }
}

// `key` has to have the question's `detail`.
pub fn Report.add_total(edit self, key: TotalKey, total: Tally) {
  @add(key.1, totals.page_in(key), totals.source_in(key), tally => tally.merge(total))
}

// The page or the source is none only if the question doesn't ask about it.
fn Report.add(edit self, date: Date, page: Str?, source: read Source?, add_to: fn(edit Tally)) {
  if not @question.keeps(page, source) { return }
  add_to(edit @total)
  label = match @question.by else return {
    :date => Label { date }
    :page | :entry_page => Label { page }
    :source => Label { source: source?.name, channel: source?.channel }
    :channel => Label { channel: source?.channel }
  }

  add_to(edit @groups.get_or_insert_by(label, () => Tally()))
}

fn Question.keeps(self, page: Str?, source: read Source?) -> Bool {
  (@page is none or @page == page)
    and (@source is none or @source == source?.name)
    and (@channel is none or @channel == source?.channel)
}

pub fn Report.total_figures(self) -> Figures { @total.figures() }

// Returns some of the rows, and how many there are in all. Dates are in order, and other rows are
// busiest first.
pub fn Report.rows(self, offset: Size, limit: Size) -> (List<Row>, Int) {
  by = @question.by else return ([], 0)
  var ranked = List<Ranked>()
  for label, tally in @groups {
    if by is :entry_page and tally.visits == 0 { continue }
    busyness = match by {
      :date => 0
      :page => tally.views
      :entry_page | :source | :channel => tally.visits
    }

    ranked.push(Ranked { label, tally, busyness })
  }

  ranked.sort_by(
    row => (
      -row.busyness,
      row.label.date?.day_number() else 0,
      row.label.page else row.label.source else "",
      row.label.channel?.name else "",
    )
  )

  shown = ranked[min(offset, ranked.size)..].first_items(limit)
  (
    shown.map(row => Row { label: Flat(row.label), figures: Flat(row.tally.figures()) }),
    ranked.size,
  )
}

data Ranked { label: read Label, tally: read Tally, busyness: Int }
