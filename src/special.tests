import /tests/support/model

test is_special_on_windows {
  ""            => false
  "a."          => true
  "a "          => true
  "a\t"         => false
  "pRn"         => true
  "CONIN$"      => true
  "conout$.a"   => true
  "conin"       => false
  "con1"        => false
  "nul  .a.b"   => true
  "nul a"       => false
  " nul"        => false
  "com"         => false
  "LPT³"        => true
  "lpt⁴"        => false
  "C:"          => false
  "C:nul"       => true
  "nul:"        => true
  "a.:b"        => true
  "a.b:aux.c:d" => true
}

test "every name of four fragments agrees with the model" {
  fragments: List<Text> = [
    "", ".", " ", ":", "Con", "in$", "OUT$", "aux", "lpT", "0", "9", "¹", "é",
  ]
  halves = fragments.flat_map(a => fragments.map(b => a + b))
  for a in halves {
    for b in halves {
      expect is_special_on_windows(a + b) == model.is_special_on_windows(a + b)
    }
  }
}

test "every name of four fragments agrees with the model in a URL" {
  fragments: List<Text> = [
    "",
    ".",
    "..",
    "%2e",
    "%2E",
    "%2",
    "%5",
    "%",
    "f",
    "F",
    "c",
    "C",
    `\`,
    "?",
    "#",
    " ",
    "\u{1f}",
  ]
  start = each(fragments)
  halves = fragments.flat_map(a => fragments.map(b => a + b))
  for middle in fragments {
    for ending in halves {
      name = start + middle + ending
      expect is_special_in_url(name) == model.is_special_in_url(name)
    }
  }
}
