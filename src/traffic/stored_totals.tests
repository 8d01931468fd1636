import json
import ../report { Question }
import ../rule_checks { make_change }

// The store reads a file's index whole, and that has a key for every few KB of rows.
test "no total is saved under a long key, whatever its page and source" (
  page_size: u16,
  tag: Text,
) {
  page = "/".pad_end(each(page_size % 2_049, 2_048), 'a')
  source = Source { channel: :campaign, name: tag.pad_end(253, 't').first_bytes(253) }
  var traffic = Traffic()
  _ = traffic.record("s", [Arrival { ..arrival(1), view: View { at: noon, page, source } }], noon)
  traffic.close_some(("s", date))
  keys = traffic.totals.all().keys()
  expect keys.size == 4 and keys.all(((_, _, _, alias, name, _)) => alias.size + name.size <= 512)
}

test "a page is found by the alias that it was saved under" {
  expect alias_of("/".pad_end(256, 'a')) == "/".pad_end(256, 'a')
  expect alias_of("/".pad_end(257, 'a'))
    == "#c3f7e0325bf5e1c10bbeafaa2f6fa860a3aac481cf028a857a61f577c7e2d681"
}

test "a day that began to close before there were aliases keeps its figures as it finishes" {
  var traffic = Traffic()
  traffic.add_goal(("s", "any"), any_page("g"))
  _ = traffic.record("s", [1, 2, 3].map(n => arrival_at(long_page(0), u64(n) << 60)), noon)
  page: Text? = each(none, long_page(0))
  question = Question { from: date, to: date, page, by: :page, goal: any_page("g") }
  answer = json.encode(report.answer(traffic, "s", question, offset: 0, limit: 9))
  traffic.close_some(("s", date), step_size: 1)
  traffic.spell_out_totals()
  make_change(edit traffic, closing_time, after => after.close_some(("s", date)))
  expect json.encode(report.answer(traffic, "s", question, offset: 0, limit: 9)) == answer
}
