test is_name {
  "eth0.100"   => true
  "fibre-é"    => true
  ""           => false
  "-f"         => false
  "a b"        => false
  "a\nuse"     => false
  "a\u{1b}[2J" => false
}
