// Lemmas on which names are special.

part of special

pub proof fn case_is_ignored(a: [u8], b: [u8], readers: Readers) {
  require Style.windows.is_same_name(a, b)
  claim is_misread(a, readers) == is_misread(b, readers)

  case_is_ignored_by_windows(a, b)
  case_is_ignored_in_url(a, b)
}

proof fn case_is_ignored_by_windows(a: [u8], b: [u8]) {
  require Style.windows.is_same_name(a, b)
  decreases a.size
  claim is_misread_by_windows(a) == is_misread_by_windows(b)

  end = a.find_or_end(':')
  case_is_ignored_in_part(a[..end], b[..end])
  if end < a.size { case_is_ignored_by_windows(a[end + 1..], b[end + 1..]) }
}

proof fn case_is_ignored_in_part(a: [u8], b: [u8]) {
  require Style.windows.is_same_name(a, b)
  claim is_misread_part(a) == is_misread_part(b)

  prove a.find_or_end('.') == b.find_or_end('.')
  prove stem_of(a).size == stem_of(b).size
}

proof fn case_is_ignored_in_url(a: [u8], b: [u8]) {
  require Style.windows.is_same_name(a, b)
  claim is_misread_in_url(a) == is_misread_in_url(b)

  case_is_ignored_in_escapes(a, b)
}

proof fn case_is_ignored_in_escapes(a: [u8], b: [u8]) {
  require Style.windows.is_same_name(a, b)
  decreases a.size
  claim Style.windows.is_same_name(decoded(a), decoded(b))

  if a.size >= 3 {
    case_is_ignored_in_escapes(a[1..], b[1..])
    case_is_ignored_in_escapes(a[3..], b[3..])
  }
}
