// The days on which each party can't attend.
import ./notices { PartyId }

import time { Date, days_between }

// Both ends are included.
pub data Span { first: Date, last: Date }

pub fn Span.has(self, date: Date) -> Bool { @first <= date and date <= @last }

// A set of days, kept as spans so that a long absence costs no more than a short one.
pub type Spans { pub readonly list: List<Span> = [] }
  claim are_in_order_and_apart(@list)

// Returns the span that holds `date`, if any does.
fn Spans.around(self, date: Date) -> Span? {
  claim (result is not none) == covers(@list, date)
  claim if result is some(span) { @list.has(span) and span.has(date) }

  span = try @list.get(@list.partition_point(it => it.last < date))
  if span.first <= date { span } else { none }
}

fn Spans.add(edit self, span: Span) {
  proved require span.first <= span.last
  claim every date: Date {
    covers(@list, date) == (covers(old @list, date) or span.has(date))
  }

  // These are the spans that overlap or touch the new one.
  start = @list.partition_point(it => days_between(it.last, span.first) > 1)
  end = @list.partition_point(it => days_between(span.last, it.first) <= 1)
  prove every at in 0..@list.size {
    (at < start) == (days_between(@list[at].last, span.first) > 1)
  }

  prove every at in 0..@list.size {
    (at < end) == (days_between(span.last, @list[at].first) <= 1)
  }

  prove 0 <= start <= end <= @list.size
  merged = if start == end {
    span
  } else {
    Span { first: min(span.first, @list[start].first), last: max(span.last, @list[end - 1].last) }
  }

  prove every at in start..end {
    merged.first <= @list[at].first and @list[at].last <= merged.last
  }

  prove every date: Date {
    if merged.has(date) and not span.has(date) {
      start < end and (@list[start].has(date) or @list[end - 1].has(date))
    }
  }

  splice(edit @list, start, end, [merged])
}

fn Spans.remove(edit self, span: Span) {
  proved require span.first <= span.last
  claim every date: Date {
    covers(@list, date) == (covers(old @list, date) and not span.has(date))
  }

  // These are the spans that overlap it. Only the first and the last can reach outside it.
  start = @list.partition_point(it => it.last < span.first)
  end = @list.partition_point(it => it.first <= span.last)
  prove every at in 0..@list.size { (at < start) == (@list[at].last < span.first) }
  prove every at in 0..@list.size { (at < end) == (@list[at].first <= span.last) }
  prove 0 <= start <= end <= @list.size
  if start == end { return }

  whole = Span { first: @list[start].first, last: @list[end - 1].last }
  splice(edit @list, start, end, whole.without(span))
}

// Returns the parts of this span that are before and after `cut`, which has to overlap it.
fn Span.without(self, cut: Span) -> List<Span> {
  proved require cut.first <= cut.last and @first <= cut.last and cut.first <= @last
  claim every date: Date { covers(result, date) == (@has(date) and not cut.has(date)) }
  claim are_in_order_and_apart(result)
  claim every part in result { @first <= part.first and part.last <= @last }

  var parts = List<Span>()
  if cut.first.plus_days(-1) is some(last) and @first <= last { parts.push(Span { ..self, last }) }
  if cut.last.plus_days(1) is some(first) and first <= @last { parts.push(Span { ..self, first }) }
  prove every date: Date {
    if @first <= date < cut.first { parts.first() is some(part) and part.has(date) }
  }

  prove every date: Date {
    if cut.last < date <= @last { parts.last() is some(part) and part.has(date) }
  }

  parts
}

// Puts `parts` in place of `spans[start..end]`.
fn splice(edit spans: List<Span>, start: Int, end: Int, parts: [Span]) {
  proved require 0 <= start <= end <= spans.size
  proved require are_in_order_and_apart(spans) and are_in_order_and_apart(parts)
  proved require every part in parts {
    (every at in 0..start { days_between(spans[at].last, part.first) > 1 })
      and every at in end..spans.size { days_between(part.last, spans[at].first) > 1 }
  }

  claim are_in_order_and_apart(spans)
  claim every date: Date {
    covers(spans, date)
      == (covers_among(old spans, 0, start, date)
        or covers(parts, date)
        or covers_among(old spans, end, old spans.size, date))
  }

  spans.remove_range(start, end)
  for at, part in parts {
    invariant spans == (old spans)[..start] + parts[..at] + (old spans)[end..]

    spans.insert(start + at, part)
  }
}

pub type Absences { by_party: Map<PartyId, Spans> = Map() }

pub fn Absences.new() -> Absences { Absences {} }

// False if nobody has ever been marked, when there's no need to look up a hearing's parties.
pub fn Absences.may_have_any(self) -> Bool { not @by_party.is_empty() }

// A party who can't attend on some day, nor on any other up to and including `until`.
pub data Absence { party: PartyId, until: Date }

// Returns the first of `parties` who can't attend on `date`, or none if they all can.
pub fn Absences.among(self, parties: [PartyId], date: Date) -> Absence? {
  claim (result is none) == every party in parties { not @is_marked(party, date) }
  claim if result is some(absence) {
    parties.has(absence.party) and date <= absence.until and every day: Date {
      if date <= day <= absence.until { @is_marked(absence.party, day) }
    }
  }

  for party in parties {
    if @by_party.get(party) is some(spans) and spans.around(date) is some(span) {
      return Absence { party, until: span.last }
    }
  }

  none
}

pub fn Absences.spans_of(self, party: PartyId) -> List<Span> {
  spans = @by_party.get(party) else return []
  spans.list
}

pub fn Absences.mark(edit self, party: PartyId, span: Span) {
  proved require span.first <= span.last

  @by_party.get_or_insert(party, Spans {}).add(span)
}

pub fn Absences.clear(edit self, party: PartyId, span: Span) {
  proved require span.first <= span.last

  if edit @by_party.get(party) is some(spans) { spans.remove(span) }
}

pub spec fn Absences.is_marked(self, party: PartyId, date: Date) -> Bool {
  @by_party.get(party) is some(spans) and covers(spans.list, date)
}

pub spec fn covers(spans: [Span], date: Date) -> Bool {
  any span in spans { span.has(date) }
}

// No span is empty, and there's a free day between any two.
pub spec fn are_in_order_and_apart(spans: [Span]) -> Bool {
  every second in 0..spans.size {
    spans[second].first <= spans[second].last
      and every first in 0..second { days_between(spans[first].last, spans[second].first) > 1 }
  }
}

spec fn covers_among(spans: [Span], start: Int, end: Int, date: Date) -> Bool {
  any at in 0..spans.size { start <= at < end and spans[at].has(date) }
}
