expect bill_for(145_000, none) == Bill { tax: none, cost: 145_000 }
expect bill_for(145_000, 0) == Bill { tax: 0, cost: 145_000 }
expect bill_for(145_000, 100) == Bill { tax: 145_000, cost: 290_000 }

test "tax is rounded to the nearest unit, and a half goes up" {
  expect bill_for(4999, 0.01).tax == 0 and bill_for(5000, 0.01).tax == 1
  expect bill_for(14_999, 0.01).tax == 1 and bill_for(15_000, 0.01).tax == 2
}

test "a budget covers a cost whose tax is rounded down to fit, but not one that's rounded up" {
  expect net_within(1.14, 10) == 1.04 and net_within(1.15, 10) == 1.04
  expect net_within(1.16, 10) == 1.05
}

expect net_within(0, 100) == 0 and net_within(0.01, 100) == 0
expect net_within(1_000_000_000_000, 100) == 500_000_000_000
