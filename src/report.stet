// Adds up the views that a question asks about, in all and in rows.
import format { Flat }
import json { Json }
import time { Date }
import ./source { Channel, Source }
import ./tally { Figures, Tally }
import ./totals { Detail }
import ./traffic { Traffic }
import ./visits { Part }

pub type Grouping = date | page | entry_page | source | channel

// Both dates are included. A filter that's none keeps every view.
pub data Question {
  from: Date,
  to: Date,
  page: Text? = none,
  source: Text? = none,
  channel: Channel? = none,
  by: Grouping? = none,
}

// The least detail of a closed day that answers the question.
fn Question.detail(self) -> Detail {
  totals.detail_for(
    needs_page: @page is not none or @by is some(:page | :entry_page),
    needs_source: @source is not none or @channel is not none or @by is some(:source | :channel),
  )
}

// What a row is about. It has just the fields that the grouping calls for.
data Label is Json {
  date: Date? = none,
  page: Text? = none,
  source: Text? = none,
  channel: Channel? = none,
}

pub data Row is Json { label: Flat<Label>, figures: Flat<Figures> }

// `row_count` is how many rows there are in all, of which `rows` has those that were asked for.
pub data Report is Json { total: Figures, row_count: Int, rows: List<Row> }

// This reads the traffic twice, first to choose the rows and then to fill them in, since a sketch
// for every page of a large site wouldn't fit in memory.
pub fn answer(
  traffic: Traffic,
  site_id: Str,
  question: Question,
  offset: Size,
  limit: Size,
) -> Report {
  ranked = ranked_labels(traffic, site_id, question)
  shown = ranked[min(offset, ranked.size)..].first_items(limit)
  var total = Tally(), rows = Map.of(shown, ((label, _)) => (label, Tally()))
  each_piece(traffic, site_id, question, piece => {
    piece.add_to(edit total)
    if question.by is some(by) and edit rows.get(piece.label(by)) is some(row) {
      piece.add_to(edit row)
    }
  })

  Report {
    total: total.figures(),
    row_count: ranked.size,
    rows: rows.map((label, tally) => Row { label: Flat(label), figures: Flat(tally.figures()) }),
  }
}

// Every row's label, with the number that it's ranked by. Dates are in order, and other rows are
// busiest first.
fn ranked_labels(traffic: Traffic, site_id: Str, question: Question) -> List<(Label, Int)> {
  by = question.by else return []
  var weights = Map<Label, Int>()
  each_piece(traffic, site_id, question, piece => {
    weight = match by {
      :date => 0
      :page => piece.views()
      :entry_page | :source | :channel => piece.visits()
    }

    if weight > 0 or by is not :entry_page { weights.get_or_insert(piece.label(by), 0) += weight }
  })

  var ranked = weights.map((label, weight) => (label, weight))
  ranked.sort_by(
    ((label, weight)) => (
      -weight,
      label.date?.day_number() else 0,
      label.page else label.source else "",
      label.channel?.name else "",
    )
  )

  ranked
}

// One view from a trail, or one of a day's totals. The page or the source is none only if the
// question doesn't ask about it.
data Piece { date: Date, page: Str?, source: read Source?, amount: Amount }
type Amount = view(visitor: u64, part: Part) | total(read Tally)

fn each_piece(traffic: Traffic, site_id: Str, question: Question, take_in: fn(Piece)) {
  for (_, date), _ in traffic.days_between(site_id, question.from, question.to) {
    traffic.each_total(site_id, date, question.detail(), question.page, (key, tally) => {
      source = totals.source_in(key)
      piece = Piece { date, page: totals.page_in(key), source, amount: :total(tally) }
      if question.keeps(piece) { take_in(piece) }
    })

    traffic.each_trail(site_id, date, (visitor, trail) => {
      for view in trail.counted_views() {
        piece = Piece {
          date,
          page: view.page,
          source: view.source,
          amount: :view(visitor, view.part),
        }

        if question.keeps(piece) { take_in(piece) }
      }
    })
  }
}

fn Question.keeps(self, piece: Piece) -> Bool {
  (@page is none or @page == piece.page)
    and (@source is none or @source == piece.source?.name)
    and (@channel is none or @channel == piece.source?.channel)
}

fn Piece.label(self, by: Grouping) -> Label {
  match by {
    :date => Label { date: @date }
    :page | :entry_page => Label { page: @page }
    :source => Label { source: @source?.name, channel: @source?.channel }
    :channel => Label { channel: @source?.channel }
  }
}

fn Piece.views(self) -> Int {
  match @amount {
    :view(_, _) => 1
    :total(tally) => tally.views
  }
}

fn Piece.visits(self) -> Int {
  match @amount {
    :view(_, :later) => 0
    :view(_, :bounce | :entry) => 1
    :total(tally) => tally.visits
  }
}

fn Piece.add_to(self, edit sum: Tally) {
  match @amount {
    :view(visitor, part) => sum.count(visitor, part)
    :total(tally) => sum.merge(tally)
  }
}
