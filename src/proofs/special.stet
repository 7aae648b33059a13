// Lemmas on which names are special.

part of special

pub proof fn case_is_ignored(a: [u8], b: [u8], readers: Readers) {
  require Style.windows.is_same_name(a, b)
  claim is_special_spec(a, readers) == is_special_spec(b, readers)

  case_is_ignored_by_windows(a, b)
  case_is_ignored_in_url(a, b)
}

proof fn case_is_ignored_by_windows(a: [u8], b: [u8]) {
  require Style.windows.is_same_name(a, b)
  decreases a.size
  claim is_special_on_windows_spec(a) == is_special_on_windows_spec(b)

  end = a.find_or_end(':')
  case_is_ignored_in_part(a[..end], b[..end])
  if end < a.size { case_is_ignored_by_windows(a[end + 1..], b[end + 1..]) }
}

proof fn case_is_ignored_in_part(a: [u8], b: [u8]) {
  require Style.windows.is_same_name(a, b)
  claim is_special_part(a) == is_special_part(b)

  prove a.find_or_end('.') == b.find_or_end('.')
  prove stem_of(a).size == stem_of(b).size
}

proof fn case_is_ignored_in_url(a: [u8], b: [u8]) {
  require Style.windows.is_same_name(a, b)
  claim is_special_in_url_spec(a) == is_special_in_url_spec(b)

  case_is_ignored_in_escapes(a, b)
}

proof fn case_is_ignored_in_escapes(a: [u8], b: [u8]) {
  require Style.windows.is_same_name(a, b)
  decreases a.size
  claim Style.windows.is_same_name(unescaped_spec(a), unescaped_spec(b))

  if a.size >= 3 {
    case_is_ignored_in_escapes(a[1..], b[1..])
    case_is_ignored_in_escapes(a[3..], b[3..])
  }
}
