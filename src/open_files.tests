test room_per_link {
  64, 0, 3, 4     => 4
  63, 0, 3, 4     => none
  1024, 0, 3, 64  => 84
  1024, 0, 100, 2 => 2
  64, 0, 6, 2     => 2
  64, 0, 7, 2     => none
  64, 0, 12, 1    => 1
  64, 0, 13, 1    => none
  0, 0, 1, 1      => none
  64, 2, 3, 4     => 4
  64, 3, 3, 4     => none
  64, 32, 3, 4    => none
  94, 32, 3, 4    => 4
}
