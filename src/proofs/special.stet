// Lemmas on which names are special.

part of special

pub proof fn case_is_ignored(a: [u8], b: [u8]) {
  require Style.windows.is_same_name(a, b)
  decreases a.size
  claim is_misread(a) == is_misread(b)

  end = a.find_or_end(':')
  case_is_ignored_in_part(a[..end], b[..end])
  if end < a.size { case_is_ignored(a[end + 1..], b[end + 1..]) }
}

proof fn case_is_ignored_in_part(a: [u8], b: [u8]) {
  require Style.windows.is_same_name(a, b)
  claim is_misread_part(a) == is_misread_part(b)

  prove a.find_or_end('.') == b.find_or_end('.')
  prove stem_of(a).size == stem_of(b).size
}
