test goal_after_running_out {
  0, 0    => 0
  0, 1    => 1
  1, 0    => 1
  1, 1    => 2
  8, 7    => 8
  8, 8    => 16
  8, 1000 => 16
}

test goal_after_round {
  0, 0, 1  => 1
  1, 0, 0  => 0
  1, 0, 1  => 1
  2, 0, 1  => 1
  2, 1, 1  => 2
  16, 3, 1 => 8
  16, 4, 1 => 16
}

test least_goal {
  20, 10 => 1
  19, 10 => 0
}

test most_total_goal {
  1000, 10 => 505
  20, 10   => 15
  19, 10   => 9
  0, 10    => 0
}

test round_length {
  1000, 80 => 250
  8, 80    => 10
}

test shortest_round {
  1000, 1000 => 0
  100, 1000  => 0
  60, 1000   => 20
  0, 1000    => 50
}
