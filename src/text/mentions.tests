import ../../targets { javascript }
import ./words { all_words_in }

test "names are told from fields and strings" {
  text = `größe.log("a b", ...rest)`
  expect names_in(text, javascript.dialect()) == ["größe", "rest"]
  expect all_words_in(text) == ["größe", "log", "a", "b", "rest"]
}
