// What the tests in traffic/ share.
import json
import ./goal { Step }
import ./report { Grouping, Question }

const date = Date.from_day_number(0)
const noon = Moment.epoch() + 12h
const closing_time = Moment.epoch() + 48h

fn arrival(visitor: u64) -> Arrival {
  view = View { at: noon, page: "/", source: Source { channel: :direct, name: "(direct)" } }
  Arrival { date, closes_at: closing_time, visitor, view }
}

fn arrival_at(page: Str, visitor: u64) -> Arrival {
  Arrival { ..arrival(visitor), view: View { ..arrival(visitor).view, page } }
}

fn long_page(n: Int) -> Text { "/".pad_end(300, 'a') + "{n}" }

fn any_page(id: Str) -> Goal {
  Goal { id, steps: [Step { page: "/", below: true }], first_date: date }
}

type Few = Int where 0 <= it <= 2
type Slot = Int where 0 <= it <= 9
data Drawn { day: Few, slot: Slot, visitor: Few, page: Few, is_search: Bool, name: Few }

fn Drawn.arrival(self) -> Arrival {
  at = noon + 24h * @day + 15m * @slot
  source = Source { channel: if @is_search { :search } else { :social }, name: "n{@name}" }
  view = View { at, page: if @page == 2 { "/2" } else { long_page(@page) }, source }
  Arrival { date: time.date(at), closes_at: at + 99h, visitor: u64(@visitor) << 60, view }
}

// Every grouping with every mix of filters, and the rows that each gives.
fn all_answers(traffic: Traffic) -> List<Text> {
  var answers = List<Text>()
  for by in Grouping.all {
    for filters in 0..8 {
      var question = Question { from: date, to: Date.from_day_number(1), by }
      if (filters & 1) != 0 { question.page = long_page(0) }
      if (filters & 2) != 0 { question.source = "n0" }
      if (filters & 4) != 0 { question.channel = :search }
      answers.push(json.encode(report.answer(traffic, "s", question, offset: 0, limit: 99)))
    }
  }

  answers
}

// Saves the totals and the funnels of the goal "g" as they were before there were aliases.
fn Traffic.spell_out_totals(edit self) {
  for (key, tally) in @totals.all().to_list() {
    var whole = copy key
    whole.3 = @long_page_of(key) else continue
    @totals.remove(key)
    @totals.put(whole, tally)
    funnel = @funnels.get(("g", date, digest_of(key))) else continue
    @funnels.remove(("g", date, digest_of(key)))
    @funnels.put(("g", date, digest_of(whole)), funnel)
  }
}
