import ./helpers { named }

test "a piece is spliced in at the spot" {
  var cut = named("3a-b 1a 3c")
  cut.splice(named("4a"), :last)
  cut.splice(named("11a"), :first)
  cut.splice(named("8a"), :before(named("3")))
  cut.splice(named("2b"), :after(named("3")))
  expect cut == named("11a 8a 3a-b 1a 3c 2b 4a")
}

test "splicing footage that's in the strip moves it" {
  var cut = named("1 3")
  cut.splice(named("3a 1b"), :after(named("3")))
  expect cut == named("1a 1c 3b-d 3a 1b")
}

test "a trim touches only the shots that it names" {
  var cut = named("3a-b 1 3c-d 4")
  cut.trim_to(named("3b-c 4b"))
  expect cut == named("3b 1 3c 4b")
  cut.remove(named("3 1b"))
  expect cut == named("1a 1c 4b")
}

test "an edit that needs missing footage says which, and changes nothing" {
  var cut = named("1 3a-b")
  expect cut.splice(named("1a"), :before(named("4"))) fails :no_anchor
  expect cut.splice(named("1"), :after(named("1b"))) fails :no_anchor
  expect cut.move(named("1a"), :before(named("4"))) fails :no_anchor
  expect cut.move(named("7"), :before(named("4"))) fails :none_here
  expect cut.remove(named("4")) fails :none_here
  expect cut.trim_to(named("3b-c")) fails :not_all_here
  expect cut == named("1 3a-b")
}
