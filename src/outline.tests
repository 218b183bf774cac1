import ./formula { Test }

fn has(option: Size, value: Size) -> Formula { :test(Test { option, value }) }

test "each branch is taken by what the earlier ones left" {
  space = Space.new([3, 2])
  allowed = BitSet.of([0, 1, 2, 3, 4])
  var outline = Outline.new(space, allowed, Branching { has_else_if: true, has_otherwise: true })

  outline.open(has(1, 1))
  expect outline.active().list() == [3, 4]
  outline.else_if(has(0, 0))
  expect outline.active().list() == [0]
  outline.otherwise()
  expect outline.active().list() == [1, 2] and outline.waiting().is_empty()

  outline.open(has(0, 1))
  expect outline.active().list() == [1] and outline.waiting().list() == [2]
  outline.close()
  expect outline.active().list() == [1, 2]
  outline.close()
  expect outline.active().list() == [0, 1, 2, 3, 4]
}
