fn span(first: Int, last: Int) -> Span { Span { first, last } }

expect without([span(1, 9)], [span(4, 5)]) == [span(1, 3), span(6, 9)]
expect without([span(1, 9)], [span(1, 1), span(9, 20)]) == [span(2, 8)]
expect without([span(1, 9)], [span(0, 10)]).is_empty()
expect without([span(1, 9), span(3, 2)], [span(5, 4)]) == [span(1, 9)]

type FewDays = Int where 0 <= it <= 20

test "what's left of a span is in order, and no two parts touch" (holes: List<(FewDays, FewDays)>) {
  left = without([span(2, 18)], holes.map(((first, last)) => span(first, last)))
  for at in 1..left.size { expect left[at - 1].last + 1 < left[at].first }
}

expect joined([span(8, 9), span(1, 3), span(4, 5), span(2, 2)]) == [span(1, 5), span(8, 9)]
expect joined([]).is_empty()
