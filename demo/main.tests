test "the coverage report follows what's left, and ends with an event that no case handles" {
  expect coverage_report()[1..] == [
    `case {kind: "move", ...}`,
    `  leaves {button: 1..=3, kind: "click"} | {kind: "key", shift?: bool}`,
    `case {button: 2, kind: "click", ...}`,
    `  leaves {button: 1 | 3, kind: "click"} | {kind: "key", shift?: bool}`,
    `case {to: (0, 0), ...}`,
    `  is never reached`,
    `case {shift: true, ...}`,
    `  leaves {button: 1 | 3, kind: "click"} | {kind: "key", shift?: false}`,
    `The kinds "click" | "key" aren't fully handled, as in {kind: "key"}`,
  ]
}

test "the upgrade is safe in one direction" {
  expect upgrade_report()
    == ["Reading version 1 as version 2 is safe", `Reading version 2 as version 1 fails on {id: 0}`]
}
