test "the reasons in a column don't depend on the order of its rows" {
  cells: List<Cell> = [
    :absent(:other("b")),
    :absent(:refused),
    :value("1"),
    :absent(:other("a")),
    :absent(:unknown),
    :absent(:refused),
  ]

  expect reasons_in(each(cells, cells.reversed())) == [:unknown, :refused, :other("a"), :other("b")]
}
