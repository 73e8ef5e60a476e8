fn span(start: Int, end: Int) -> Span { Span { start, end } }

fn changes_of(before: [Span], after: [Span]) -> Changes {
  between(spans.join(before), spans.join(after))
}

test "an outage that stays isn't mentioned, and one that shifts is changed" {
  changes = changes_of([span(0, 2), span(4, 6), span(8, 9)], [span(0, 2), span(5, 7), span(9, 10)])
  expect changes.removed == [span(8, 9)]
  expect changes.changed == [Revision { before: span(4, 6), after: span(5, 7) }]
  expect changes.added == [span(9, 10)]
}

test "outages that are joined or split are removed and added" {
  parts: List<Span> = [span(0, 2), span(4, 6)]
  whole: List<Span> = [span(0, 6)]
  expect changes_of(parts, whole) == Changes { removed: parts, changed: [], added: whole }
  expect changes_of(whole, parts) == Changes { removed: whole, changed: [], added: parts }
}

// The minutes whose bits are set.
fn spans_from_bits(bits: Int) -> Spans {
  var minutes = List<Span>()
  for at in 0..7 {
    if (bits >> at) % 2 == 1 { minutes.push(span(at, at + 1)) }
  }

  spans.join(minutes)
}

fn drop(edit list: List<Span>, outage: Span) {
  _ = list.remove(list.find(outage) else panic("{outage} isn't in the list"))
}

fn insert(edit list: List<Span>, outage: Span) {
  expect list.all(other => other.end <= outage.start or outage.end <= other.start)
  list.push(outage)
}

test "for any two lists within seven minutes, the changes lead there without an overlap" {
  for old_bits in 0..128 {
    for new_bits in 0..128 {
      before = spans_from_bits(old_bits)
      after = spans_from_bits(new_bits)
      changes = between(before, after)
      var list = copy before.list
      for outage in changes.removed { drop(edit list, outage) }
      for revision in changes.changed {
        drop(edit list, revision.before)
        insert(edit list, revision.after)
      }

      for outage in changes.added { insert(edit list, outage) }
      expect list.sorted_by(outage => outage.start) == after.list
    }
  }
}
