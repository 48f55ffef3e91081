import ./samples { hut }
import ./span { exactly }

fn one_of(values: [Int]) -> Span { span.around(values) else panic("a span needs a value") }

fn equation_for(target: Int, junction: Int) -> Equation {
  equations_of(hut()).first_where(it => it.junction == junction and it.target.at == target)
    else panic("no pipe joins them")
}

fn hut_spans(d: Span, e: Span, f: Span) -> List<Span> {
  List.filled(3, one_of([10, 70])) + [d, e, f]
}

const anything = span.between(10, 70)

expect equations_of(hut()).size == 9

test "an average is rearranged for a wide feed" {
  equation = equation_for(1, 4)
  expect equation.target == Term { at: 1, times: 2 }
  expect equation.rest == [Term { at: 4, times: 3 }, Term { at: 2, times: -1 }]
}

test "a range shows that the wide inlet of a cool junction is cold" {
  spans = hut_spans(anything, exactly(30), anything)
  expect equation_for(1, 4).total(spans).values() == [20, 80]
  expect equation_for(1, 4).narrow(:range, spans, spans[1]) == exactly(10)
}

test "divisibility leaves a mix of two inlets just a few values" {
  spans = hut_spans(anything, anything, anything)
  expect equation_for(4, 4).narrow(:range, spans, anything) == anything
  expect equation_for(4, 4).narrow(:divisibility, spans, anything).values() == [10, 30, 50, 70]
}

test "divisibility can settle what a range can't" {
  spans = hut_spans(one_of([10, 40, 70]), one_of([10, 30, 70]), exactly(35))
  expect equation_for(3, 5).narrow(:range, spans, spans[3]).values() == [10, 40]
  expect equation_for(3, 5).narrow(:divisibility, spans, spans[3]) == exactly(40)
}
