test "splices are placed by the original text" {
  splices = [
    Splice { span: Span { start: 0, end: 3 }, insert: "thirty" },
    Splice { span: Span { start: 4, end: 8 }, insert: "weeks" },
  ]

  expect apply("ten days.", splices) == "thirty weeks."
}
