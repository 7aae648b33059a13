import /tests/support/model

fn plain_form(path: Str, style: Style) -> Text { cleaned(path, style).plain }

test plain_form {
  "", :posix                    => ""
  "./", :posix                  => ""
  "a/..", :posix                => ""
  "/a/..", :posix               => "/"
  "a/b/.", :posix               => "a/b/"
  "a/../..", :posix             => "../"
  "a/b//./../c", :posix         => "a/c"
  "../../a/../b", :posix        => "../../b"
  "/../a", :posix               => "/../a"
  "//a/../b", :posix            => "//b"
  "//?/a/../b", :posix          => "//?/b"
  `a\b/../é`, :posix            => "é"
  "C://a//b", :posix            => "C://a/b"
  "file:///a/../../b", :posix   => "file:///../b"
  "https://a/../b/x", :posix    => "https://a/../b/x"
  "./a:b//c", :posix            => "./a:b//c"
  "/./a:b", :posix              => "/a:b"
  `C:\\a/..\..\b`, :windows     => `C:\..\b`
  `C:a\\..\.\b`, :windows       => `C:a\\..\b`
  `ab:\\a\\b`, :windows         => `ab:\\a\b`
  `x\..\C:\a`, :windows         => `x\..\C:\a`
  `\.\\nas\code`, :windows      => `\nas\code`
  `\\nas\code\\..\hr`, :windows => `\\nas\code\..\hr`
  `\\nas\\code\.\a`, :windows   => `\\nas\\code\a`
  `\\.\C:\a\..\..\D:`, :windows => `\\.\C:\..\D:`
  `\\\a\b\..\c`, :windows       => `\\\a\c`
  `/\?/D:\a\..\b`, :windows     => `/\?/D:\a\..\b`
  `a\.. \...\.\b`, :windows     => `a\.. \...\b`
}

// The path as the package writes one, with one kind of slash, and a separator after a bare drive.
fn as_written(path: Str, style: Style) -> Text {
  model.text_of(model.names_in(path, style), style, model.ends_in_separator(path, style))
}

fn expect_cleaned_as_in_model(path: Str, style: Style) {
  expected = model.cleaned(path, style).map(form => as_written(form, style))
  forms = cleaned(path, style)
  in_order = [forms.with_dot, some(forms.plain)].filter_map(form => as_written(try form, style))
  expect in_order == expected
}

test "every path of a start and four fragments is cleaned as the model cleans it" {
  style = each(Style.all)
  start = each("", "/", `\\`, `\\a\b`, "//?/", "C:", "1:", "file://", "a/../")
  fragments: List<Text> = ["", "/", `\`, ".", "./", "../", "é/", "a", ":"]
  halves = fragments.flat_map(a => fragments.map(b => a + b))
  for a in halves {
    for b in halves { expect_cleaned_as_in_model(start + a + b, style) }
  }
}

test "every path of a start and four names is cleaned as the model cleans it" {
  style = each(Style.all)
  start = each(
    "",
    "/",
    "//",
    "/??/",
    "//./",
    `\\.\uNc\`,
    "//./UNC/a/b/",
    "C:/",
    "C://",
    "a:b//",
    "ab:/",
    "ab://",
    `ab:\\`,
  )
  names: List<Text> = ["", ".", "..", "a", "d:", "é:"]
  halves = names.flat_map(a => names.map(b => "{a}/{b}"))
  for a in halves {
    for b in halves { expect_cleaned_as_in_model("{start}{a}/{b}", style) }
  }
}
