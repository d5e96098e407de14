test "a set piece comes before the stock antic" {
  expect attempt(Deed { verb: :milk, thing: :gate }).remark.contains("splinters")
  expect attempt(Deed { verb: :milk, thing: :boat }).remark.contains("warmed my hands")
  expect attempt(Deed { verb: :paint, thing: :baron }).shillings == -3
}
