test "a pattern's wildcards are found in order" {
  expect parse("src/<dirs...>/<stem>.<ext>/", :posix).wildcards() == [
    ("dirs", :many_names),
    ("stem", :one_name),
    ("ext", :one_name),
    (folder_contents, :many_names),
  ]
}

test "a doubled bracket is the character itself" {
  name = parse("<<node_<kind>>>", :posix).names.blocks[0][0]
  expect name.blocks.map(block => block.utf8_lossy()) == ["<node_", ">"]
  expect parse("<<a...>>", :posix).wildcards().is_empty()
}

test "a backslash separates names only on Windows" {
  expect parse(`a\b/c`, :windows).names.blocks[0].size == 3
  expect parse(`a\b/c`, :posix).names.blocks[0].size == 2
}

fn mistake_in(left: Str, right: Str) -> Mistake? {
  check_pair(parse(left, :posix), parse(right, :posix)) catch mistake { return mistake }
  none
}

test "a mistake's message names its wildcard" {
  mistake = each(
    Mistake.bad_name("dirs"),
    :many_inside_name("dirs"),
    :repeated("dirs"),
    :on_one_side("dirs"),
    :many_on_one_side("dirs"),
  )
  expect "{mistake}".contains("<dirs")
}

test mistake_in {
  "<a>/<b>", "<b>-<a>" => none
  "/", "mnt/"          => none
  "", "a"              => :empty_pattern
  "<a", "a"            => :unpaired_bracket
  "a>", "a"            => :unpaired_bracket
  "<a/b>", "a"         => :unpaired_bracket
  "<>", "a"            => :bad_name("")
  "<...>", "a"         => :bad_name("")
  "<a b>", "a"         => :bad_name("a b")
  "x<a...>", "a"       => :many_inside_name("a")
  "<a>.<b...>", "a"    => :many_inside_name("b")
  "<a><b>", "<a>/<b>"  => :adjacent_wildcards
  "<a...>/<b...>", "a" => :adjacent_wildcards
  "<a...>/", "a"       => :adjacent_wildcards
  "<a>/<a>.h", "<a>.h" => :repeated("a")
  "<a>", "b"           => :on_one_side("a")
  "a", "<b...>"        => :on_one_side("b")
  "<a>", "<a...>"      => :many_on_one_side("a")
  "src/", "lib"        => :folder_on_one_side
}

test "any text is read or refused, and what's read pairs with itself" (text: Text, style: Style) {
  pattern = parse(text, style) catch _ { return }
  expect check_pair(pattern, pattern) succeeds
}
