import ./dates { date }

fn three_layers() -> List<Layer> {
  [
    Layer { deposit: 1, paid_on: date("2010-01-01"), left: 50.00, schedule: [0.07, 0.06] },
    Layer { deposit: 2, paid_on: date("2025-03-01"), left: 199.99, schedule: [0.07, 0.06, 0.03] },
    Layer { deposit: 3, paid_on: date("2026-03-02"), left: 500.00, schedule: [0.08, 0.04] },
  ]
}

fn drawn(wanted: Money) -> Text {
  draw_in_order(three_layers(), wanted, date("2027-03-01"))
    .map(draw => "{draw.amount} costs {draw.charge}")
    .join(", ")
}

test "each layer is priced by its own age and schedule" {
  expect drawn(300.00) == "50.00 costs 0.00, 199.99 costs 5.99, 50.01 costs 4.00"
  expect drawn(749.99) == "50.00 costs 0.00, 199.99 costs 5.99, 500.00 costs 40.00"
}

test "layers that hold too little are all emptied" { expect drawn(750.00) == drawn(749.99) }

test "a layer that isn't needed isn't listed" {
  expect drawn(0.00) == ""
  expect drawn(50.00) == "50.00 costs 0.00"
  expect drawn(50.01) == "50.00 costs 0.00, 0.01 costs 0.00"
}
