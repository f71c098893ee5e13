// A stint over the months `from..to`.
fn months(from: Int, to: Int, hours: WeeklyHours) -> Stint {
  Stint { span: Span { from: from * ticks_per_month, to: to * ticks_per_month }, hours, key: none }
}

test "no work earns nothing" {
  expect credit([], 40) == Credit { total: 0, shares: [] }
  expect credit([months(5, 5, 40), months(9, 3, 40), months(0, 12, 0)], 40).total == 0
}

test "part-time work earns its share, and overtime earns no more" {
  expect credit([months(0, 12, 20)], 40).total == 6
  expect credit([months(0, 12, 18.75)], 37.5).total == 6
  expect credit([months(0, 12, 80)], 40).total == 12
}

test "part-time jobs held together add up to full time, and no further" {
  expect credit([months(0, 12, 20), months(0, 12, 10)], 40) == Credit { total: 9, shares: [6, 3] }
  expect credit([months(0, 12, 30), months(6, 18, 30)], 40) == Credit { total: 15, shares: [9, 6] }
}

test "two jobs on the same 15 days of a month earn just those days" {
  early = Stint { span: Span { from: 0, to: 15 }, hours: 40, key: none }
  expect credit([early, early], 40) == Credit { total: 0.48, shares: [0.48, 0] }
}

test "thirds of a month are added before they're rounded" {
  expect credit([months(0, 1, 12), months(1, 2, 12), months(2, 3, 12)], 36)
    == Credit { total: 1, shares: [0.33, 0.33, 0.33] }
}

test "the whole calendar at the most hours doesn't overflow" {
  expect credit([months(0, month_count, 168), months(0, month_count, 168)], each(0.01, 168)).total
    == 120_000
}
