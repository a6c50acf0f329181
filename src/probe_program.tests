test share_per_link {
  64, 3, 50ms, 30s     => Share { limit: 4, room: 4 }
  1024, 3, 10ms, 30s   => Share { limit: 16, room: 84 }
  1024, 100, 10ms, 30s => Share { limit: 2, room: 2 }
  64, 6, 1s, 1s        => Share { limit: 2, room: 2 }
  64, 7, 1s, 1s        => none
  64, 12, 5s, 2s       => Share { limit: 2, room: 1 }
  64, 13, 5s, 2s       => none
  0, 1, 5s, 2s         => none
}
