// Makes many rules from one pair of patterns.

import pathmap { Rule }

// Each rule has its own position in place of the letter K.
pub fn rule_for_each_k(count: Size, left: Str, right: Str) -> List<Rule> {
  List.filled_by(count, k => Rule {
    left: left.replace("K", "{k}"),
    right: right.replace("K", "{k}"),
  })
}
