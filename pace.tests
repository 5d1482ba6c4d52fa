test goal_after_running_out {
  1, 0    => 1
  1, 1    => 2
  8, 7    => 8
  8, 8    => 16
  8, 1000 => 16
}

test goal_after_round {
  1, 0  => 1
  2, 0  => 1
  2, 1  => 2
  16, 3 => 8
  16, 4 => 16
}

test round_length {
  1000, 10 => 250
  8, 10    => 10
}
