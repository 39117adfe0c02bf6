test "movements conflict when they share a zone" {
  policy = Policy.new(
    [
      Movement { name: "drill", zones: ["bench", "power", "bench"] },
      Movement { name: "sweep", zones: ["floor"] },
      Movement { name: "weld", zones: ["power", "floor", "bench"] },
      Movement { name: "think", zones: [] },
    ],
    rules: [],
    tie_break: [],
  )

  expect policy.conflicts() == [
    Conflict { first: "drill", second: "weld", zones: ["bench", "power"] },
    Conflict { first: "sweep", second: "weld", zones: ["floor"] },
  ]
}
