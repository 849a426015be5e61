import ./outline_model

fn at(x: Coordinate, y: Coordinate) -> Point { Point { x, y } }
fn square() -> List<Point> { [at(10, 10), at(-10, -10), at(-10, 10), at(10, -10)] }

test "the middle of a square is inside it, though it's on a side of every triangle of its feet" {
  expect surrounds(square(), at(0, 0))
  expect surrounds(square(), at(9, -9))
}

test "a side, a corner and the outside aren't inside" {
  expect not surrounds(square(), each(at(10, 0), at(10, 10), at(11, 0), at(0, -500)))
}

test "nothing is inside fewer than three feet, or feet in a line" {
  expect not surrounds([], at(0, 0))
  expect not surrounds([at(0, 0)], at(0, 0))
  expect not surrounds([at(-5, 0), at(5, 0)], at(0, 0))
  expect not surrounds([at(-5, -5), at(1, 1), at(5, 5), at(5, 5)], at(0, 0))
}

test "the largest coordinates don't overflow" {
  far = 1_000_000_000
  feet = [at(-far, -far), at(far, -far), at(far, far), at(-far, far)]
  expect surrounds(feet, at(far - 1, 1 - far))
  expect distance_to_outline(feet, at(-far, -far)) == 0.0
}

test "the distance is to the nearest side or corner" {
  expect distance_to_outline(square(), at(7, 0)) == 3.0
  expect distance_to_outline(square(), at(0, -14)) == 4.0
  expect distance_to_outline(square(), at(13, 14)) == 5.0
  expect distance_to_outline([at(3, 4)], at(0, 0)) == 5.0
  expect distance_to_outline([], at(0, 0)) is none
}

test "a foot that's inside the outline isn't part of it" {
  expect distance_to_outline(square() + [at(1, 0)], at(0, 0)) == 10.0
  expect distance_to_outline(square() + [at(1, 0)], at(1, 0)) == 9.0
}

type Near = Int where -3 <= it <= 3

test "the outline that's drawn agrees with the verdict" (places: List<(Near, Near)>) {
  feet = places.first_items(6).map(((x, y)) => at(x, y))
  drawn = sides(feet)
  expect surrounds(feet, at(0, 0))
    == (not drawn.is_empty() and drawn.all(((from, to)) => turn(from, to, at(0, 0)) > 0))
}

fn agrees_with_model(feet: [Point], weight: Point) -> Bool {
  match (distance_to_outline(feet, weight), outline_model.shortest_distance(feet, weight)) {
    (some(found), some(shortest)) => (found - shortest).abs() < 0.001
    (none, none) => true
    else => false
  }
}

test "the distance is the shortest to the outline, for any feet" (
  feet: List<Point>,
  weight: Point,
) {
  expect agrees_with_model(feet.first_items(6), weight)
}

// On a small grid, feet often coincide, line up, or stand inside the others.
test "the distance is the shortest to the outline, for crowded feet" (places: List<(Near, Near)>) {
  feet = places.first_items(6).map(((x, y)) => at(x, y))
  for x in -4..=4 {
    for y in -4..=4 { expect agrees_with_model(feet, at(x, y)) }
  }
}
