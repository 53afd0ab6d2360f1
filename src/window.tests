test around {
  5, 10, 3  => Window { first: 4, end: 7 }
  5, 10, 4  => Window { first: 3, end: 7 }
  0, 10, 3  => Window { first: 0, end: 3 }
  9, 10, 3  => Window { first: 7, end: 10 }
  1, 2, 7   => Window { first: 0, end: 2 }
  5, 10, -1 => Window { first: 5, end: 6 }
}
