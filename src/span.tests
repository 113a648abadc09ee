import ./samples { span }

test "a span ends at the last address, at the latest" {
  expect Span.sized(0xffff_ff00, 256) is some(span) and "{span}" == "0xffffff00-0xffffffff"
  expect Span.sized(0xffff_ff00, 257) is none
  expect Span.sized(16, 0) is none
}

test "a span is looked up among the sectors" {
  sectors = [span(16, 20), span(32, 48)]
  expect overlapping(sectors, span(20, 32)) == []
  expect overlapping(sectors, span(20, 33)) == [span(32, 48)]
  expect overlapping(sectors, span(19, 33)) == sectors
}

test "the first gap may be below, between or above the spans, but not where two touch" {
  spans = [span(16, 20), span(20, 24), span(32, 48)]
  expect first_gap(spans, each(span(16, 24), span(19, 21), span(47, 48))) is none
  expect first_gap(spans, span(15, 17)) == 15
  expect first_gap(spans, span(17, 40)) == 24
  expect first_gap(spans, span(32, 49)) == 48
  expect first_gap([], span(0, 1)) == 0
}
