import ./samples { span }

test "a span ends at the last address, at the latest" {
  expect Span.sized(0xffff_ff00, 256) is some(span) and "{span}" == "0xffffff00-0xffffffff"
  expect Span.sized(0xffff_ff00, 257) is none
  expect Span.sized(16, 0) is none
}

test "a span is looked up among the sectors" {
  sectors = [span(16, 20), span(32, 48)]
  expect overlapping(sectors, span(20, 32)) == []
  expect overlapping(sectors, span(20, 33)) == [span(32, 48)]
  expect overlapping(sectors, span(19, 33)) == sectors
}
