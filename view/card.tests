fn panel(form: Size, area: F64) -> Panel {
  Panel { wall: Wall { indices: [1, 0, 0], reach: 1 }, form, area }
}

test "a form is judged by its largest face, and ranked by its smallest" {
  panels = [
    panel(0, 4.0),
    panel(0, 1.0),
    panel(1, 2.0),
    panel(1, 3.0),
    panel(2, 0.5),
    panel(2, 9.0),
  ]

  expect leaving_order(small_forms(panels, 5.0)) == [0, 1]
}
