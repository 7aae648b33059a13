import ./model

test is_special {
  ""            => false
  "a."          => true
  "a "          => true
  "a\t"         => false
  "pRn"         => true
  "CONIN$"      => true
  "conout$.a"   => true
  "conin"       => false
  "con1"        => false
  "nul  .a.b"   => true
  "nul a"       => false
  " nul"        => false
  "com"         => false
  "LPT³"        => true
  "lpt⁴"        => false
  "C:"          => false
  "C:nul"       => true
  "nul:"        => true
  "a.:b"        => true
  "a.b:aux.c:d" => true
}

test "every name of four fragments agrees with the model" {
  fragments: List<Text> = [
    "", ".", " ", ":", "Con", "in$", "OUT$", "aux", "lpT", "0", "9", "¹", "é",
  ]
  halves = fragments.flat_map(a => fragments.map(b => a + b))
  for a in halves {
    for b in halves { expect is_special(a + b) == model.is_special(a + b) }
  }
}
