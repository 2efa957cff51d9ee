test "different questions read differently" (a: Question, b: Question) {
  expect (ask(a) == ask(b)) == (a == b)
}
