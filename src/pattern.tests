test "holes are filled by name, in any order" {
  pattern = parse("$then if $condition else $otherwise", ["condition", "then", "otherwise"])
  expect pattern.fill(["c", "a", "b"]) == "a if c else b"
}

test "a label may be repeated or left out" {
  pattern = parse("$name := $value; _ = $name", ["value"], ["name", "type"])
  expect pattern.fill(["1", "x", "int"]) == "x := 1; _ = x"
}

test "a dollar sign is written twice in a pattern, and once in a filling" {
  expect parse("$$$name = $value;", ["value"], ["name"]).fill(["$name", "x"]) == "$x = $name;"
}

test "a pattern can't lose or repeat an operand" {
  expect parse("return;", ["value"]) fails :hole_not_used_once("return;", "value")
  expect parse("$1 * $1", ["1"]) fails :hole_not_used_once("$1 * $1", "1")
}

test "a misspelled hole is refused" {
  expect parse("return $vlaue;", ["value"]) fails :unknown_hole("return $vlaue;", "vlaue")
  expect parse("é$", []) fails :unknown_hole("é$", "")
}

test "any text comes back whole, once its dollar signs are doubled" (text: Text) {
  expect parse(text.replace("$", "$$"), []).fill([]) == text
}
