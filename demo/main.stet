// Does two jobs of a schema tool: it follows what's left of an event type as a handler's cases are
// matched, and it tells whether a new version of a schema still accepts the old one's data.

import typesets {
  Type, any_boolean, any_text, boolean, closed_record, integer, list, null, open_record, optional,
  range, required, text, tuple, union_of,
}

fn main() {
  for line in coverage_report() + [""] + upgrade_report() + order_report() { Console.print(line) }
}

fn kind(name: Str) -> typesets.Field { required("kind", text(name)) }

fn coverage_report() -> List<Text> {
  event = union_of([
    closed_record([kind("click"), required("button", range(1, 3))]),
    closed_record([kind("move"), required("to", tuple([range(0), range(0)]))]),
    closed_record([kind("key"), optional("shift", any_boolean())]),
  ])

  cases = [
    open_record([kind("move")]),
    open_record([kind("click"), required("button", integer(2))]),
    open_record([required("to", tuple([integer(0), integer(0)]))]),
    open_record([required("shift", boolean(true))]),
  ]

  var lines: List<Text> = ["An event is {event}"], left = event
  for case in cases {
    lines.push("case {case}")
    if left.intersection(case).is_empty() {
      lines.push("  is never reached")
    } else {
      left = left.difference(case)
      lines.push("  leaves {left}")
    }
  }

  if left.example() is some(missed) {
    lines.push("The kinds {left.field("kind").values} aren't fully handled, as in {missed}")
  }

  lines
}

fn upgrade_report() -> List<Text> {
  first = closed_record([required("id", range(1)), optional("email", any_text())])
  second = open_record([required("id", range(0)), optional("email", any_text().union(null()))])
  [
    "Reading version 1 as version 2 {verdict(first, second)}",
    "Reading version 2 as version 1 {verdict(second, first)}",
  ]
}

fn order(least_quantity: Int, most_lines: Int) -> Type {
  line = closed_record([required("sku", any_text()), required("qty", range(least_quantity))])
  closed_record([required("lines", list(line, 1, most_lines))])
}

fn order_report() -> List<Text> {
  current = order(least_quantity: 0, most_lines: 500)
  [(0, 1_000), (1, 500), (0, 1), (0, 1_000_000)].map(((least_quantity, most_lines)) => {
    outcome = verdict(current, order(least_quantity, most_lines)) catch refusal {
      "can't be checked: {refusal}"
    }

    "Changing orders to qty {least_quantity}.. and ..={most_lines} lines {outcome}"
  })
}

fn verdict(written: Type, accepted: Type) -> Text {
  if written.example_outside(accepted) is some(value) { "fails on {value}" } else { "is safe" }
}
