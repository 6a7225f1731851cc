test "the reasons in a column don't depend on the order of its rows" {
  cells: List<Cell> = [
    :absent(:unspecified),
    :absent(:other("b")),
    :absent(:not_applicable),
    :absent(:refused),
    :value("1"),
    :absent(:other("a")),
    :absent(:unknown),
    :absent(:refused),
  ]

  expect reasons_in(each(cells, cells.reversed()))
    == [:unknown, :refused, :not_applicable, :other("a"), :other("b"), :unspecified]
}
