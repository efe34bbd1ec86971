// Reads a description back into the model, going by the notation in README.md.

import json
import typesets { Type }
import ./model { Line, Written }

pub fn read_description(description: Str) -> Written {
  var reader = Reader { rest: description }
  written = reader.choices()
  if not reader.rest.is_empty() { panic("there's more after the type: {reader.rest}") }
  written
}

pub fn described(description: Str) -> Type { read_description(description).build() }

type Reader { rest: Str }

fn Reader.eat(edit self, token: Str) -> Bool {
  @rest = @rest.strip_prefix(token) else return false
  true
}

fn Reader.need(edit self, token: Str) {
  if not @eat(token) { panic("expected {token} at {@rest}") }
}

// The two operators never meet without parentheses.
fn Reader.choices(edit self) -> Written {
  var written = @operand()
  if @eat(" except ") { return :minus(written, @operand()) }
  while @eat(" | ") { written = :either(written, @operand()) }
  written
}

fn Reader.operand(edit self) -> Written {
  if @eat("any") { return :anything }
  if @eat("never") { return :nothing }
  if @eat("null") { return :null }
  if @eat("bool") { return :either(:boolean(false), :boolean(true)) }
  if @eat("false") { return :boolean(false) }
  if @eat("true") { return :boolean(true) }
  if @eat("int") { return :range(Int.min_value(), Int.max_value()) }
  if @eat("text") { return :any_text }
  if @eat("(") { return @parentheses() }
  if @eat("[") { return @list() }
  if @eat(`{`) { return @record() }
  if @rest.starts_with(`"`) { return :text(@quoted()) }
  if @eat("..=") { return :range(Int.min_value(), @number()) }

  low = @number()
  :range(low, if @eat("..=") { @number() } else if @eat("..") { Int.max_value() } else { low })
}

fn Reader.parentheses(edit self) -> Written {
  if @eat(")") { return :tuple([]) }
  var items: List<Written> = [@choices()]
  if @eat(")") { return items[0] }
  if @eat(",)") { return :tuple(items) }
  while @eat(", ") { items.push(@choices()) }
  @need(")")
  :tuple(items)
}

fn Reader.list(edit self) -> Written {
  item = @choices()
  if @eat("]") { return :list(item, 0, none) }
  @need("; ")
  :range(low, high) = @operand() else panic("expected lengths before {@rest}")
  @need("]")
  :list(item, max(low, 0), if high == Int.max_value() { none } else { some(high) })
}

fn Reader.record(edit self) -> Written {
  var lines = List<Line>()
  while not @eat(`}`) {
    if not lines.is_empty() { @need(", ") }
    if @eat(`...}`) { return :record(lines, true) }
    name = if @rest.starts_with(`"`) { @quoted() } else { @run_of(name_letters) }
    is_optional = @eat("?")
    @need(": ")
    lines.push(Line { name, allowed: @choices(), is_optional })
  }

  :record(lines, false)
}

const name_letters = ascii_set_where(c => c is 'a'..='z' | 'A'..='Z' | '0'..='9' | '_')
const digits = ascii_set("-0123456789")

fn Reader.number(edit self) -> Int { @run_of(digits).to_int() else panic("no number at {@rest}") }

fn Reader.run_of(edit self, set: AsciiSet) -> Text { @next_bytes(@rest.bytes.skip(0, set)) }

fn Reader.quoted(edit self) -> Text {
  var end = 1
  while @rest[end] != '"' {
    end += if @rest[end] == '\\' { 2 } else { 1 }
  }

  json.unquote(@next_bytes(end + 1)) else panic("a text is badly quoted")
}

fn Reader.next_bytes(edit self, count: Int) -> Text {
  taken: Text = @rest[..count]
  @rest = @rest[count..]
  taken
}
