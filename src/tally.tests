test "merged tallies add their counts, but count a visitor in both once" {
  var monday = Tally(), tuesday = Tally()
  monday.count(1 << 60, :bounce)
  monday.count(2 << 60, :bounce)
  tuesday.count(1 << 60, :entry)
  tuesday.count(1 << 60, :later)
  monday.merge(tuesday)
  expect json.encode(monday.figures())
    == `{"views":4,"visits":3,"bounces":2,"bounce_rate":0.6667,`
      + `"unique_visitors":{"estimate":2,"standard_error":0.016}}`
}

expect json.encode(Tally().figures()).contains(`"bounce_rate":null,"unique_visitors":{"estimate":0`)
