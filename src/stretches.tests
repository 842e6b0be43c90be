import ./samples { day_of }

fn span(start: Int, end: Int) -> Span { Span { start, end } }

test "a stretch reaches through recorded travel to the nearest anchors" {
  expect find_stretches(day_of("sbbbw")) == []
  expect find_stretches(day_of("s.b.bw.w")) == [span(30, 36), span(35, 38)]
  expect find_stretches(day_of(".bsH")) == [span(0, 33), span(32, 144)]
  expect find_stretches(day_of(".")) == [span(0, 144)]
}
