// The days on which each party can't attend.
import ./notices { PartyId }

import time { Date, days_between }

// Both ends are included.
pub data Span { first: Date, last: Date }

pub fn Span.has(self, date: Date) -> Bool { @first <= date and date <= @last }

// A set of days, kept as spans so that a long absence costs no more than a short one.
pub type Spans { pub readonly list: List<Span> = [] }
  claim are_in_order_and_apart(@list)

// Returns the span that holds `date`, if any does.
fn Spans.around(self, date: Date) -> Span? {
  claim (result is not none) == covers(@list, date)
  claim if result is some(span) { @list.has(span) and span.has(date) }

  span = try @list.get(@list.partition_point(it => it.last < date))
  if span.first <= date { span } else { none }
}

fn Spans.add(edit self, span: Span) {
  proved require span.first <= span.last
  claim every date: Date {
    covers(@list, date) == (covers(old @list, date) or span.has(date))
  }

  // These are the spans that overlap or touch the new one.
  start = @list.partition_point(it => days_between(it.last, span.first) > 1)
  end = @list.partition_point(it => days_between(span.last, it.first) <= 1)
  merged = if start == end {
    span
  } else {
    Span { first: min(span.first, @list[start].first), last: max(span.last, @list[end - 1].last) }
  }

  @list.remove_range(start, end)
  @list.insert(start, merged)
}

fn Spans.remove(edit self, span: Span) {
  proved require span.first <= span.last
  claim every date: Date {
    covers(@list, date) == (covers(old @list, date) and not span.has(date))
  }

  // These are the spans that overlap it. Only the first and the last can reach outside it.
  start = @list.partition_point(it => it.last < span.first)
  end = @list.partition_point(it => it.first <= span.last)
  if start == end { return }

  (first, last) = (@list[start].first, @list[end - 1].last)
  @list.remove_range(start, end)
  if span.last.plus_days(1) is some(day_after) and day_after <= last {
    @list.insert(start, Span { first: day_after, last })
  }

  if span.first.plus_days(-1) is some(day_before) and first <= day_before {
    @list.insert(start, Span { first, last: day_before })
  }
}

pub type Absences { by_party: Map<PartyId, Spans> = Map() }

pub fn Absences.new() -> Absences { Absences {} }

// A party who can't attend on some day, nor on any other up to and including `until`.
pub data Absence { party: PartyId, until: Date }

// Returns the first of `parties` who can't attend on `date`, or none if they all can.
pub fn Absences.among(self, parties: [PartyId], date: Date) -> Absence? {
  claim (result is none) == every party in parties { not @is_marked(party, date) }
  claim if result is some(absence) {
    parties.has(absence.party) and date <= absence.until and every day: Date {
      if date <= day <= absence.until { @is_marked(absence.party, day) }
    }
  }

  for party in parties {
    if @by_party.get(party) is some(spans) and spans.around(date) is some(span) {
      return Absence { party, until: span.last }
    }
  }

  none
}

pub fn Absences.spans_of(self, party: PartyId) -> List<Span> {
  spans = @by_party.get(party) else return []
  spans.list
}

pub fn Absences.mark(edit self, party: PartyId, span: Span) {
  proved require span.first <= span.last

  @by_party.get_or_insert(party, Spans {}).add(span)
}

pub fn Absences.clear(edit self, party: PartyId, span: Span) {
  proved require span.first <= span.last

  if edit @by_party.get(party) is some(spans) { spans.remove(span) }
}

pub spec fn Absences.is_marked(self, party: PartyId, date: Date) -> Bool {
  @by_party.get(party) is some(spans) and covers(spans.list, date)
}

pub spec fn covers(spans: [Span], date: Date) -> Bool {
  any span in spans { span.has(date) }
}

// No span is empty, and there's a free day between any two.
pub spec fn are_in_order_and_apart(spans: [Span]) -> Bool {
  every second in 0..spans.size {
    spans[second].first <= spans[second].last
      and every first in 0..second { days_between(spans[first].last, spans[second].first) > 1 }
  }
}
