test first_tied_with {
  3.0, [1.0, 3.0, 3.0]           => 1
  3.0, [1.0, 2.999999999, 3.0]   => 1
  3.0, [1.0, 2.99999999, 3.0]    => 2
  3e-20, [4e-20, 3.1e-20, 3e-20] => 2
  0.0, [1e-300, 0.0, 0.0]        => 1
}
