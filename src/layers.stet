// The six layers of the pattern, and the way that each runs.

// A step along a heading goes so many of the mesh's cells to the right, and so many to the front.
pub table Heading | right: Int | forward: Int {
  front_to_back   | 0          | 1
  crosswise       | 1          | 0
  from_back_left  | 1          | 1
  from_back_right | -1         | 1
}

// In the order that they're woven.
pub table Layer        | heading: Heading | title: Str {
  first_front_to_back  | :front_to_back   | "first front-to-back"
  first_crosswise      | :crosswise       | "first crosswise"
  second_front_to_back | :front_to_back   | "second front-to-back"
  second_crosswise     | :crosswise       | "second crosswise"
  first_diagonal       | :from_back_left  | "diagonal from the back left"
  second_diagonal      | :from_back_right | "diagonal from the back right"
}

pub fn Layer.number(self) -> Int { Int(self) + 1 }
