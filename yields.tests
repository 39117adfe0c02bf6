test "movements conflict when they share a zone" {
  policy = Policy.new([
    Movement { name: "drill", zones: ["bench", "power", "bench"] },
    Movement { name: "sweep", zones: ["floor"] },
    Movement { name: "weld", zones: ["power", "floor", "bench"] },
    Movement { name: "think", zones: [] },
  ])

  expect policy.conflicts() == [
    Conflict { first: "drill", second: "weld", zones: ["bench", "power"] },
    Conflict { first: "sweep", second: "weld", zones: ["floor"] },
  ]
}

test "a movement can't be defined twice" {
  movements = [Movement { name: "a", zones: ["x"] }, Movement { name: "a", zones: ["y"] }]
  expect Policy.new(movements) fails :duplicate_movement("a")
}
