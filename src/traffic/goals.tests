import ../goal { Step }
import ../report { Question }

fn Traffic.conversions_on(self, day: Date) -> Int? {
  question = Question { from: day, to: day, goal: @goals.get(("s", "any")) }
  report.answer(self, "s", question, offset: 0, limit: 1).total.of_goal.value.conversions
}

test "each closed day keeps the list that it closed with, through later changes and its closing" {
  var traffic = Traffic()
  traffic.add_goal(("s", "any"), Goal { ..any_page("g"), steps: [Step { page: "/thanks" }] })
  dates = [0, 1, 2].map(n => Date.from_day_number(n))
  for n, day in dates {
    closes_at = closing_time + 24h * n
    arrivals = [1, 2, 3].map(visitor => Arrival { ..arrival(u64(visitor)), date: day, closes_at })
    _ = traffic.record("s", arrivals, noon)
  }

  // The first day is a third done, and the second closes without being begun.
  traffic.close_some(("s", date), step_size: 1)
  _ = traffic.set_also(("s", "any"), 0, ["/"], closing_time)
  expect dates.map(day => traffic.conversions_on(day)) == [0, 3, 3]
  _ = traffic.set_also(("s", "any"), 0, [], closing_time + 24h)
  expect dates.map(day => traffic.conversions_on(day)) == [0, 3, 0]
  for day in dates[..2] { traffic.close_some(("s", day)) }
  expect dates.map(day => traffic.conversions_on(day)) == [0, 3, 0]

  // Days that have finished closing need no steps kept for them.
  expect traffic.set_also(("s", "any"), 0, ["/"], closing_time + 24h).closed_with.is_empty()
  expect dates.map(day => traffic.conversions_on(day)) == [0, 3, 3]
}

test "a funnel is found by the digest that it was saved under" {
  expect codec.hex(digest_of(("s", date, "page_and_source", "/shop", "hacker news", "social")))
    == "60fb430231cf2797a819c16799538df8d381a87708402db9c39a4fe031324be9"
}
