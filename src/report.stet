// Adds up the views that a question asks about, in all and in rows.
import format { Flat }
import json { Json }
import sorted
import time { Date }
import ./funnel { Funnel, GoalFigures }
import ./goal { Goal, steps_reached }
import ./source { Channel, Source }
import ./tally { Figures, Tally }
import ./totals { Detail }
import ./traffic { Traffic }
import ./visits { Part }

pub type Grouping = date | page | entry_page | source | channel

// Both dates are included. A filter that's none keeps every view.
pub data Question {
  from: Date,
  to: Date,
  page: Text? = none,
  source: Text? = none,
  channel: Channel? = none,
  by: Grouping? = none,
  goal: Goal? = none,  // `from` can't be before its first date.
}

// The least detail of a closed day that answers the question.
fn Question.detail(self) -> Detail {
  totals.detail_for(
    needs_page: @page is not none or @by is some(:page | :entry_page),
    needs_source: @source is not none or @channel is not none or @by is some(:source | :channel),
  )
}

// What a row is about. A report may hold a million of these, so it's smaller than a Label.
type Subject = date(Date) | page(Text) | source(Text, Channel) | channel(Channel)

// It has just the fields that the grouping calls for.
data Label is Json {
  date: Date? = none,
  page: Text? = none,
  source: Text? = none,
  channel: Channel? = none,
}

fn Subject.label(self) -> Label {
  match self {
    :date(date) => Label { date }
    :page(page) => Label { page }
    :source(source, channel) => Label { source, channel }
    :channel(channel) => Label { channel }
  }
}

pub data AllFigures is Json { usual: Flat<Figures>, of_goal: Flat<GoalFigures> }
pub data Row is Json { label: Flat<Label>, figures: Flat<AllFigures> }

// `row_count` is how many rows there are in all, of which `rows` has those that were asked for.
pub data Report is Json { total: AllFigures, row_count: Int, rows: List<Row> }

// What the total or a row has added up so far. It has a funnel if the question has a goal.
data Sum { tally: Tally, funnel: Funnel? }

fn Sum.new(question: Question) -> Sum {
  Sum { tally: Tally(), funnel: question.goal.map(goal => Funnel(goal.steps)) }
}

fn Sum.figures(self) -> AllFigures {
  AllFigures {
    usual: Flat(@tally.figures()),
    of_goal: Flat(@funnel?.figures(@tally.visits) else GoalFigures {}),
  }
}

// This reads the traffic twice, first to choose the rows and then to fill them in, since a sketch
// for every page of a large site wouldn't fit in memory.
pub fn answer(
  traffic: Traffic,
  site_id: Str,
  question: Question,
  offset: Size,
  limit: Size,
) -> Report {
  require if question.goal is some(goal) { goal.first_date <= question.from }

  (row_count, shown) = choose_rows(weigh_rows(traffic, site_id, question), offset, limit)
  var total = Sum(question), rows = Map.of(shown, subject => (subject, Sum(question)))
  each_piece(traffic, site_id, question, piece => {
    piece.add_to(edit total)
    if question.by is some(by) and edit rows.get(piece.subject(by)) is some(row) {
      piece.add_to(edit row)
    }
  })

  Report {
    total: total.figures(),
    row_count,
    rows: rows.map((subject, sum) => Row {
      label: Flat(subject.label()),
      figures: Flat(sum.figures()),
    }),
  }
}

data Weight { conversions: Int = 0, busyness: Int = 0 }

// Every row's subject, with the numbers that it's ranked by.
fn weigh_rows(traffic: Traffic, site_id: Str, question: Question) -> Map<Subject, Weight> {
  by = question.by else return Map()
  var weights = Map<Subject, Weight>()
  each_piece(traffic, site_id, question, piece => {
    busyness = match by {
      :date => 0
      :page => piece.views()
      :entry_page | :source | :channel => piece.visits()
    }

    conversions = if by is :date { 0 } else { piece.conversions() }
    if busyness > 0 or conversions > 0 or by is not :entry_page {
      edit weight = weights.get_or_insert(piece.subject(by), Weight {})
      weight.conversions += conversions
      weight.busyness += busyness
    }
  })

  weights
}

// Returns how many rows there are, and those that were asked for. A day's subjects can be as large
// as its quota, so this ranks their positions, and copies no others.
fn choose_rows(weights: Map<Subject, Weight>, offset: Size, limit: Size) -> (Int, List<Subject>) {
  if offset >= weights.size { return (weights.size, []) }
  var positions = List.filled_by(weights.size, at => at)
  sorted.select_nth(edit positions, offset, (a, b) => rank(weights, a) < rank(weights, b))
  shown = sorted.smallest(positions[offset..], limit, (a, b) => rank(weights, a) < rank(weights, b))
  (weights.size, shown.map(at => weights.key_at(at)))
}

// Dates are in order. Other rows have the most conversions first, and then the busiest. No two tie.
fn rank(weights: Map<Subject, Weight>, position: Int) -> (Int, Int, Int, Str, Str) {
  Weight { conversions, busyness } = weights.value_at(position)
  match weights.key_at(position) {
    :date(date) => (0, 0, date.day_number(), "", "")
    :page(page) => (-conversions, -busyness, 0, page, "")
    :source(name, channel) => (-conversions, -busyness, 0, name, channel.name)
    :channel(channel) => (-conversions, -busyness, 0, "", channel.name)
  }
}

// One view from a trail, or one of a day's totals, or how far some visits got in the goal. The page
// or the source is none only if the question doesn't ask about it.
data Piece { date: Date, page: Str?, source: read Source?, amount: Amount }
type Amount = view(visitor: u64, part: Part) | total(read Tally) | funnel(read Funnel)

fn each_piece(traffic: Traffic, site_id: Str, question: Question, take_in: fn(Piece)) {
  for (_, date), _ in traffic.days_between(site_id, question.from, question.to) {
    traffic.each_total(site_id, date, question.detail(), question.page, total => {
      piece = Piece { date, page: total.page, source: total.source, amount: :total(total.tally) }
      if not question.keeps(piece) { return }
      take_in(piece)
      if question.goal is some(goal)
          and total.tally.visits > 0
          and traffic.funnel_of(goal, total) is some(funnel) {
        take_in(Piece { ..piece, amount: :funnel(funnel) })
      }
    })

    traffic.each_trail(site_id, date, (visitor, views) => {
      for view in views {
        piece = Piece {
          date,
          page: view.page,
          source: view.source,
          amount: :view(visitor, view.part),
        }

        if not question.keeps(piece) { continue }
        take_in(piece)
        if question.goal is some(goal) and view.part is not :later {
          var funnel = Funnel(goal.steps)
          funnel.count(visitor, steps_reached(goal.steps_on(date), view.visit.timed_views()))
          take_in(Piece { ..piece, amount: :funnel(funnel) })
        }
      }
    })
  }
}

fn Question.keeps(self, piece: Piece) -> Bool {
  (@page is none or @page == piece.page)
    and (@source is none or @source == piece.source?.name)
    and (@channel is none or @channel == piece.source?.channel)
}

fn Piece.subject(self, by: Grouping) -> Subject {
  match (by, @page, @source) {
    (:date, _, _) => :date(@date)
    (:page | :entry_page, some(page), _) => :page(page)
    (:source, _, some(source)) => :source(source.name, source.channel)
    (:channel, _, some(source)) => :channel(source.channel)
    else => panic("a piece has what the question asks about")
  }
}

fn Piece.views(self) -> Int {
  match @amount {
    :view(_, _) => 1
    :total(tally) => tally.views
    :funnel(_) => 0
  }
}

fn Piece.visits(self) -> Int {
  match @amount {
    :view(_, :later) => 0
    :view(_, :bounce | :entry) => 1
    :total(tally) => tally.visits
    :funnel(_) => 0
  }
}

fn Piece.conversions(self) -> Int {
  if @amount is :funnel(funnel) { funnel.conversions() } else { 0 }
}

fn Piece.add_to(self, edit sum: Sum) {
  match @amount {
    :view(visitor, part) => sum.tally.count(visitor, part)
    :total(tally) => sum.tally.merge(tally)
    :funnel(more) => {
      edit funnel = sum.funnel else panic("the question has a goal")
      funnel.merge(more)
    }
  }
}
