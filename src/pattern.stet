// A piece of the target's syntax with holes in it, such as "let $name = $value;".

import ./problem { Problem }
import ./target { Target }
import ./text/brackets { Brackets }
import ./text/spans { Kind, bare_code, spans_by_line }
import ./text/words

const empty_hole = "[]"
const hole_letters = ascii_set_where(c => c is 'a'..='z' | '0'..='9')

// A hole holds the position of its filling. Two pieces of text are never next to each other.
pub type Piece = text(Text) | comment(Text) | hole(Size) | line_break

pub data Pattern { pieces: List<Piece> = [] }

// Reads a pattern whose holes are filled by the operands, and then the labels. An operand has to
// appear exactly once, or its side effects would be lost or repeated. A label, such as a variable's
// name, may appear any number of times.
pub fn parse(source: Str, target: Target, operands: [Text], labels: [Text] = []) -> Pattern {
  holes = Set.of(operands + labels)
  var outline = "", found = Deque<Hole>(), use_counts = List.filled(holes.size, 0), rest = source
  loop {
    decreases rest.size

    (before, after) = rest.cut('$')
    outline.add(before)
    marked = after else break
    if marked.strip_prefix("$") is some(unescaped) {
      outline.add("$")
      rest = unescaped
      continue
    }

    name = marked[..marked.bytes.skip(0, hole_letters)]
    position = holes.position(name) else fail Problem.unknown_hole(source, name)
    found.push_back(Hole { start: outline.size, position })
    outline.add(empty_hole)
    use_counts[position] += 1
    rest = marked[name.size..]
  }

  for position, operand in operands {
    if use_counts[position] != 1 { fail Problem.hole_not_used_once(source, operand) }
  }

  from_outline(outline, found, target)
}

// Where a hole starts in a pattern's outline, and the position of its filling.
data Hole { start: Size, position: Size }

// It's the outline that's read as the target's text, since the source's dollar signs are doubled.
fn from_outline(outline: Str, take holes: Deque<Hole>, target: Target) -> Pattern {
  var pattern = Pattern {}, at = 0, end = 0
  for span in spans_by_line(outline, target.dialect()) {
    end += span.text.size
    while holes.first() is some(hole) and hole.start < end {
      pattern.add(outline[at..hole.start], span.kind)
      pattern.pieces.push(:hole(hole.position))
      at = hole.start + empty_hole.size
      _ = holes.pop_front()
    }

    if at < end {
      pattern.add(outline[at..end], span.kind)
      at = end
    }
  }

  pattern
}

fn Pattern.add(edit self, text: Str, kind: Kind) {
  if text.is_empty() { return }
  if kind == :line_break { return @pieces.push(:line_break) }
  if kind == :comment { return @pieces.push(:comment(text)) }
  if edit @pieces.last() is some(:text(last)) { last.add(text) } else { @pieces.push(:text(text)) }
}

// A dollar sign or a line break in a filling is left alone.
pub fn Pattern.fill(self, fillings: [Text], indentation: Str = "") -> Text {
  var filled = ""
  for piece in @pieces {
    match piece {
      :text(text) | :comment(text) => filled.add(text)
      :hole(position) => filled.add(fillings[position])
      :line_break => filled.add("\n{indentation}")
    }
  }

  filled
}

// Returns the pattern with an empty pair of brackets in each hole.
pub fn Pattern.outline(self) -> Text {
  @pieces
    .map(piece => match piece {
      :text(text) | :comment(text) => copy text
      :hole(_) => empty_hole
      :line_break => "\n"
    })
    .join("")
}

// Whether the piece has punctuation on both sides that no operator can reach across, as in "f($1)"
// or "x = $1".
pub fn Pattern.is_delimited(self, at: Size) -> Bool {
  some(:text(before)) = @pieces.get(at - 1) else return false
  match @pieces.get(at + 1) {
    some(:text(after)) => before.trim_end().bytes.last() is some('(' | '[' | '{' | ',')
      and after.trim_start().get(0) is some(')' | ']' | '}' | ',')
    some(:comment(_) | :hole(_) | :line_break) => false
    none => before.ends_with(" = ")
  }
}

// Whether the piece comes right after this word, with only spaces and comments between.
pub fn Pattern.follows_word(self, at: Size, word: Str) -> Bool {
  for piece in reverse @pieces[..at] {
    if piece is :hole(_) { return false }
    if piece is :text(text) and not text.is_blank() {
      return words.last_word(text.trim_end()) == word
    }
  }

  false
}

// Numbers the pairs of brackets from 1, and returns the one that each filling is directly in, or 0.
pub fn Pattern.enclosing_brackets(self, filling_count: Size, target: Target) -> List<Int> {
  var enclosing = List.filled(filling_count, 0), brackets = Brackets()
  for piece in @pieces {
    if piece is :hole(position) { enclosing[position] = brackets.innermost }
    :text(text) = piece else continue
    for byte in bare_code(text, target.dialect()).bytes { brackets.pass(byte) }
  }

  enclosing
}
