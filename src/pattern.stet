// One side of a rule.

import ./style { Style }
import ./template { Template }

pub type NamePattern = Template<u8>

// The wildcard for what a folder pattern's folder holds. No wildcard that's written has this name.
pub const folder_contents = ""

pub data Pattern { style: Style, names: Template<NamePattern> }

pub type Reach = one_name | many_names

pub fn Pattern.wildcards(self) -> List<(Text, Reach)> {
  var found = List<(Text, Reach)>()
  for index, block in @names.blocks {
    for name in block {
      for wildcard in name.wildcards { found.push((wildcard, :one_name)) }
    }

    if @names.wildcards.get(index) is some(wildcard) { found.push((wildcard, :many_names)) }
  }

  found
}
