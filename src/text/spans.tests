import ../../targets { c, javascript, python }

test "no text is lost by splitting it into lines" (text: Text) {
  expect spans_by_line(text, each(c, javascript, python).dialect()).map(span => span.text).join("")
    == text
}
