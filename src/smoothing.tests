import ./samples { shot }

test "it takes a dearer first jump to avoid a much dearer one later" {
  start = shot("2026-01-01T12:00", 50)
  nearest = shot("2026-01-02T12:00", 51)
  halfway = shot("2026-01-02T12:01", 40)
  end = shot("2026-01-03T12:01", 30)
  expect smoothest([[start], [nearest, halfway], [end]])
    == Choice { shots: [start, halfway, end], cost: 201 }
}

test "fewer than two groups cost nothing, and a tie goes to the first shot" {
  (first, second) = (shot("2026-01-01T09:00", 20), shot("2026-01-01T15:00", 70))
  expect smoothest([]) == Choice { shots: [], cost: 0 }
  expect smoothest([[first, second]]) == Choice { shots: [first], cost: 0 }
}
