fn reason(read: fn() fails calls.CallError) -> Text {
  read() catch refusal { return refusal.message }
  "none"
}

test "a cell that's too long gets its type's message, whatever is in it" (start: Text) {
  cell = start + "x".repeat(1_001)
  expect reason(() => _ = as_name(cell)) == "Enter a name of up to 100 characters."
  expect reason(() => _ = as_route(cell)) == "Keep this to 1,000 characters."
  expect reason(() => _ = as_spot(cell)) == "Describe the spot in up to 300 characters."
}

test "so does one that's blank, or has odd characters" {
  cell = each("", " \t\n", "\u{0}".repeat(101), "\r\n".repeat(50) + "x", " ".repeat(100) + "x")
  expect reason(() => _ = as_name(cell)) == "Enter a name of up to 100 characters."
}
