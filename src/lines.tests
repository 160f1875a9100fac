test intended_line_breaks {
  " \n"      => 1
  "\r\n\r\n" => 2
  "\r\r"     => 2
  "\r\r\n"   => 1
  "\n\r"     => 1
}

test literal_line_ends {
  "a\nb\r\nc\rd" => 3
  "\r\r\n\n\r"   => 4
  "\x0b\x0c"     => 0
}

test agree_on_paragraph_break {
  " ", "\r\n"      => true
  "\n\n", "\r\r\r" => true
  "\n", "\n\n"     => false
  "\n", "\r\r\n"   => false
  "\n\n", "\r\r\n" => false
}
