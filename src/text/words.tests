import ./spans { spans_by_line }
import ../../targets { c, javascript, python }

fn holds_together(text: Str) -> Bool { is_self_contained(text, javascript.dialect()) }

test holds_together {
  "1.5"                   => true
  `"a \" + b"`            => true
  "[1, 2]"                => true
  "p->next.get(a + b)[0]" => true
  "(a + b)"               => true
  "größe"                 => true
  "-1"                    => false
  `"a" + "b"`             => false
  "f(a) + f(b)"           => false
  "(char)(65)"            => false
  "new Map()"             => false
  "x' + y"                => false
}

test "names are told from fields and strings" {
  text = `größe.log("a b", ...rest)`
  expect names_in(text, javascript.dialect()) == ["größe", "rest"]
  expect all_words_in(text) == ["größe", "log", "a", "b", "rest"]
}

test "no text is lost by splitting it into lines" (text: Text) {
  expect spans_by_line(text, each(c, javascript, python).dialect()).map(span => span.text).join("")
    == text
}

test "a number is told from text that only starts like one" {
  expect ["0", "-1", "+2.5", ".5", "1.", "1e-3", "0xFF", "1_000", "2j"].all(text => is_number(text))
  expect not is_number(each("", "-", ".", "...", "-xs", "'1'", "1,", "2*xs", "0xe-xs", "1.0.real"))
}
