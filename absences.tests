import ./dates { last_date, march }

type Day = Int where 1 <= it <= 16
type Change = add(Day, Day) | remove(Day, Day)

fn span_of(one_end: Int, other_end: Int) -> Span {
  Span { first: march(min(one_end, other_end)), last: march(max(one_end, other_end)) }
}

test "spans agree with a flag for each day" (changes: List<Change>) {
  var spans = Spans {}, is_marked = [false; 18]
  for change in changes {
    match change {
      :add(a, b) => spans.add(span_of(a, b))
      :remove(a, b) => spans.remove(span_of(a, b))
    }

    (:add(a, b) | :remove(a, b)) = change
    for day in min(a, b)..=max(a, b) { is_marked[day] = change is :add(_, _) }

    var runs = List<Span>()
    for day in 1..=16 {
      if is_marked[day] and not is_marked[day - 1] { runs.push(span_of(day, day)) }
      if is_marked[day] { runs[runs.size - 1].last = march(day) }
    }

    expect spans.list == runs
    for day in 0..18 {
      expect spans.around(march(day)) == runs.first_where(run => run.has(march(day)))
    }
  }
}

test "a span can reach either end of the calendar" {
  all_time = Span { first: Date { year: 0, month: 1, day: 1 }, last: last_date }
  var spans = Spans {}
  spans.add(all_time)
  spans.remove(span_of(8, 9))
  expect spans.list == [Span { ..all_time, last: march(7) }, Span { ..all_time, first: march(10) }]
  spans.remove(all_time)
  expect spans.list.is_empty()
}
