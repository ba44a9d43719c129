import ../targets { javascript }

test "holes are filled by name, in any order" {
  pattern =
    parse("$then if $condition else $otherwise", javascript, ["condition", "then", "otherwise"])
  expect pattern.fill(["c", "a", "b"]) == "a if c else b"
}

test "a label may be repeated or left out" {
  pattern = parse("$name := $value; _ = $name", javascript, ["value"], ["name", "type"])
  expect pattern.fill(["1", "x", "int"]) == "x := 1; _ = x"
}

test "a dollar sign is written twice in a pattern, and once in a filling" {
  expect parse("$$$name = $value;", javascript, ["value"], ["name"]).fill(["$name", "x"])
    == "$x = $name;"
}

test "a pattern can't lose or repeat an operand" {
  expect parse("return;", javascript, ["value"]) fails :hole_not_used_once("return;", "value")
  expect parse("$1 * $1", javascript, ["1"]) fails :hole_not_used_once("$1 * $1", "1")
}

test "a misspelled hole is refused" {
  expect parse("return $vlaue;", javascript, ["value"]) fails :unknown_hole(
    "return $vlaue;",
    "vlaue",
  )
  expect parse("é$", javascript, []) fails :unknown_hole("é$", "")
}

test "any text comes back whole, once its dollar signs are doubled" (text: Text) {
  expect parse(text.replace("$", "$$"), javascript, []).fill([]) == text
}
