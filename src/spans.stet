// Shares out the bytes of a cell among their owners, so that none is lost or given twice.

// A place in a cell, as the number of bytes before it.
pub type Offset = Size

pub data Span { start: Offset, end: Offset }

// Where an owner's text starts. It runs to the next cut.
pub data Cut { start: Offset, owner: Size }

pub spec fn times_covered(spans: [Span], at: Int) -> Int {
  spans.count(span => span.start <= at < span.end)
}

// Returns each owner's spans. The first cut's owner also gets whatever is before it.
pub fn share_out(size: Size, cuts: [Cut], owner_count: Size) -> List<List<Span>> {
  require not cuts.is_empty()
  claim result.size == owner_count
  claim every at in 0..size { result.sum(spans => times_covered(spans, at)) == 1 }

  var shares = List.filled(owner_count, List<Span>()), start: Size = 0
  for index, cut in cuts {
    invariant if index == cuts.size { start >= size }
    invariant every at in 0..size {
      shares.sum(spans => times_covered(spans, at)) == if at < start { 1 } else { 0 }
    }

    next = cuts.get(index + 1)
    end = next?.start else size
    if end > start and next?.owner != cut.owner {
      shares[cut.owner].push(Span { start, end })
      start = end
    }
  }

  shares
}

test "neighbors with one owner are joined, and the spans reach both ends" {
  cuts = [(1, 0), (2, 0), (4, 1), (6, 0)].map(((start, owner)) => Cut { start, owner })
  shares = share_out(9, cuts, 2)
  expect shares[0] == [Span { start: 0, end: 4 }, Span { start: 6, end: 9 }]
  expect shares[1] == [Span { start: 4, end: 6 }]
}
