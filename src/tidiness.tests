test is_tidy {
  ""              => true
  "Dues are €10." => true
  " Dues"         => false
  "Dues "         => false
  "Dues  are"     => false
  "Dues\nare"     => false
  "§\u{a0}3"      => false
  "Dues\u{7}"     => false
}

expect tidy("\x00Dues\x00are") == "Dues are"
expect tidy("  Dues\n are\u{a0}€10.\t") == "Dues are €10."
