fn census_of(take sides: List<Int>) -> Census { Census.of(sides) else panic("not a census") }

expect Census.of([6, 6, 6, 6]) is none
expect Census.of([5, 6, 6, 6]) is none
expect Census.of([2, 10, 6, 6]) is none

test "cells are counted by color, and those that have gone aren't counted" {
  census = census_of([5, 5, 8, 0, 6, 6, 6])
  expect (census.gold(), census.hexagons(), census.crimson(), census.cells()) == (2, 3, 1, 6)
}

test "a swap hands a pair of mistakes on to the next two cells" {
  var census = census_of([7, 6, 5, 6])
  expect census.swap(0, 1, 2, 3)
  expect census.sides == [6, 5, 6, 7]
}

test "two pairs cancel, unless they're the last" {
  var several = census_of([7, 7, 5, 5, 5, 7]), last = census_of([7, 7, 5, 5, 6, 6])
  expect several.swap(0, 1, 2, 3)
  expect several.sides == [6, 6, 6, 6, 5, 7]
  expect not last.swap(0, 1, 2, 3)
}

test "a triangle can't lose a side" {
  var census = census_of([3, 9, 6, 6])
  expect not census.swap(0, 1, 2, 3)
}

test "closing a triangle undoes opening it, and frees its number" {
  var census = census_of([5, 7, 6])
  triangle = census.vacancy()
  census.open(triangle, 0, 1, 2)
  expect census.sides == [6, 8, 7, 3]
  expect census.close(triangle, 0, 1, 2)
  expect census.sides == [5, 7, 6, 0]
  expect census.vacancy() == triangle
}

test "a triangle stays if closing it would leave only hexagons" {
  var census = census_of([3, 7, 7, 7])
  expect not census.close(0, 1, 2, 3)
}
