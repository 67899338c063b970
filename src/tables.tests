test "each column keeps its own heading and alignment, and a blank last cell adds no spaces" {
  columns: List<Column> = [
    Column.left("mark", ["Church", "A"]),
    Column.right("height", ["1", "20"]),
    Column.left("", ["", "held"]),
  ]

  expect titled_table("Heights", columns) == """
    Heights
      mark    height
      Church       1
      A           20  held

    """
}

test "a table with no rows is one line" {
  expect titled_table("Heights", [Column.left("mark", [])]) == "Heights: none\n"
}
