test "splices are placed by the original text" {
  splices = [
    Splice { span: Span { start: 0, end: 3 }, insert: "thirty" },
    Splice { span: Span { start: 4, end: 8 }, insert: "weeks" },
  ]

  expect apply("ten days.", splices) == "thirty weeks."
}

test "new words and other stretches are found where they end up" {
  text = "ten full days"
  splices = [
    Splice { span: Span { start: 0, end: 3 }, insert: "thirty" },
    Splice { span: Span { start: 3, end: 8 }, insert: "" },
    Splice { span: Span { start: 9, end: 9 }, insert: "week" },
  ]

  new_text = apply(text, splices)
  expect placed(splices).map(span => "{span.of(new_text)}") == ["thirty", "", "week"]

  stretches = [Span { start: 0, end: 8 }, Span { start: 9, end: 13 }]
  expect moved(splices, stretches).map(span => "{span.of(new_text)}") == ["thirty", "weekdays"]
}
