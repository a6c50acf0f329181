test room_per_link {
  64, 3, 4     => 4
  63, 3, 4     => none
  1024, 3, 64  => 84
  1024, 100, 2 => 2
  64, 6, 2     => 2
  64, 7, 2     => none
  64, 12, 1    => 1
  64, 13, 1    => none
  0, 1, 1      => none
}
