const sample = """
  \{
    "rules": \{
      "increments": [\{"from": 0, "step": 5}, \{"from": 100, "step": 10}],
      "extension_seconds": 30
    },
    "lots": [
      \{"id": "vase", "opening": 50, "closes_at": "2027-03-01T09:01:00Z"},
      \{"id": "desk", "opening": 20, "reserve": 300, "closes_at": "2027-03-01T09:02:00Z"}
    ]
  }
  """

test "a sale is read" {
  sale = json.decode_strict<Sale>(sample)
  expect sale.rules.extension == 30s
  expect sale.lots.map(lot => lot.reserve) == [none, 300]
}

test "a row of increments applies from its own price" {
  rules = json.decode_strict<Sale>(sample).rules
  expect rules.step_at(1) == 5 and rules.step_at(99) == 5
  expect rules.step_at(100) == 10 and rules.step_at(1_000_000_000_000_000) == 10
}

table Mistake        | right: Str      | wrong: Str      | path: Str {
  gap_at_start       | `"from": 0`     | `"from": 1`     | "rules.increments"
  unsorted           | `"from": 100`   | `"from": 0`     | "rules.increments"
  no_step            | `"step": 5`     | `"step": 0`     | "rules.increments[0].step"
  negative_extension | `_seconds": 30` | `_seconds": -1` | "rules.extension_seconds"
  same_id            | `"desk"`        | `"vase"`        | "lots"
  no_id              | `"desk"`        | `""`            | "lots[1].id"
  free               | `"opening": 50` | `"opening": 0`  | "lots[0].opening"
  misspelled         | `"reserve"`     | `"reserv"`      | "lots[1].reserv"
}

test "a mistake in a sale is refused, with its place" {
  mistake = each(Mistake.all)
  text = sample.replace(mistake.right, mistake.wrong)
  expect json.decode_strict<Sale>(text) fails e and e.path == mistake.path
}
