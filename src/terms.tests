import ./samples { breakdown, day, within }

fn Terms.answer(self, claimed: Money, arrives: Str = "2027-03-02") -> (Outcome, Cash) {
  ruling = @rule_on(breakdown(9000), claimed, day(arrives))
  (ruling.outcome, ruling.paid)
}

test "a claim may arrive on the day of its own kind's deadline, and no later" {
  contract = Terms { deadline_days: Deadlines { breakdown: 30, fuel: 7 } }
  expect contract.answer(100, "2027-03-31") == (:accepted, 100)
  expect contract.answer(100, "2027-04-01") == (:too_late, 0)
  expect contract.deadline(Loss { ..breakdown(100), kind: :fuel }) == day("2027-03-08")
}

test "a claim that reaches the minimum is paid in full" {
  contract = Terms { ..within(30), minimum: 500 }
  expect contract.answer(499.99) == (:below_minimum, 0)
  expect contract.answer(500) == (:accepted, 500)
}

test "only what's over a deductible is paid" {
  contract = Terms { ..within(30), minimum: 500, minimum_is_deductible: true }
  expect contract.answer(500) == (:below_minimum, 0)
  expect contract.answer(500.01) == (:accepted, 0.01)
}

test "a maximum cuts what remains after any deductible" {
  contract = Terms { ..within(30), minimum: 500, minimum_is_deductible: true, maximum: 1000 }
  expect contract.answer(1499.99) == (:accepted, 999.99)
  expect contract.answer(each(1500, 1500.01, largest_amount)) == (:accepted, 1000)
}

test "the minimum goes by all that's claimed, even if the maximum is less" {
  contract = Terms { ..within(30), minimum: 500, maximum: 0.01 }
  expect contract.answer(499.99) == (:below_minimum, 0)
  expect contract.answer(500) == (:accepted, 0.01)
}

test "a contract excludes by kind or by cause, and says so even of a late claim" {
  expect Terms { ..within(0), excluded_kinds: [:breakdown] }.answer(100) == (:excluded, 0)
  expect Terms { ..within(0), excluded_causes: ["main_engine"] }.answer(100) == (:excluded, 0)
  others = Terms { ..within(30), excluded_kinds: [:fuel], excluded_causes: ["main"] }
  expect others.answer(100) == (:accepted, 100)
}

test "a cause has only one spelling" {
  expect is_code("crane_2")
  expect not is_code(each("", "Crane", "crane 2", "crane-2", "crâne"))
}
