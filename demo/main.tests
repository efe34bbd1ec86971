test "the coverage report follows what's left, and ends with an event that no case handles" {
  expect coverage_report()[1..] == [
    `case {kind: "move", ...}`,
    `  leaves {button: 1..=3, kind: "click"} | {kind: "key", shift?: bool}`,
    `case {button: 2, kind: "click", ...}`,
    `  leaves {button: 1 | 3, kind: "click"} | {kind: "key", shift?: bool}`,
    `case {to: (0, 0), ...}`,
    `  is never reached`,
    `case {shift: true, ...}`,
    `  leaves {button: 1 | 3, kind: "click"} | {kind: "key", shift?: false}`,
    `The kinds "click" | "key" aren't fully handled, as in {kind: "key"}`,
  ]
}

test "the upgrade is safe in one direction" {
  expect upgrade_report()
    == ["Reading version 1 as version 2 is safe", `Reading version 2 as version 1 fails on {id: 0}`]
}

test "a change to a list is safe, or fails on a short example, or has its limit refused" {
  [longer, stricter, shorter, too_long] = order_report() else panic("a line is missing")
  expect longer == "Changing orders to qty 0.. and ..=1000 lines is safe"
  expect stricter.ends_with(`fails on {lines: ({qty: 0, sku: ""},)}`)
  expect shorter.ends_with(`fails on {lines: ({qty: 0, sku: ""}, {qty: 0, sku: ""})}`)
  expect too_long.contains("can't be checked")
}
