// The slow model of a whole map, going right. It takes only types from the package.

import pathmap { Refusal, Stray, Style, Translation }
import ./model

pub data ModelMap { lefts: List<Text>, rights: List<Text>, left: Style, right: Style }

fn ModelMap.mirrored(self) -> ModelMap {
  ModelMap { lefts: @rights, rights: @lefts, left: @right, right: @left }
}

pub fn ModelMap.explain(self, path: Str) -> Translation fails Refusal {
  best = model.most_specific(@lefts, path, @left)
  [rule] = best else fail if best.is_empty() { :no_rule } else { :tie(best) }
  pieces = model.pieces_of(@lefts[rule], path, @left) else panic("it matched")
  names = model.written(@rights[rule], pieces, @right) else fail :unwritable(rule)
  if model.carries_special_name(@lefts[rule], pieces, @left) { fail :unwritable(rule) }
  if model.carries_special_name(@rights[rule], pieces, @right) { fail :unwritable(rule) }
  Translation { path: model.text_of(names, @right, model.ends_in_separator(path, @left)), rule }
}

pub fn ModelMap.explain_with_cleaning(self, path: Str) -> Translation fails Refusal {
  forms = [copy path] + model.cleaned(path, @left)
  matched = forms.filter(form => @lefts.any(pattern => model.matches(pattern, form, @left)))
  @explain(matched.first() else path)
}

// Returns none unless the model translates the path, and then doesn't bring it back.
pub fn ModelMap.stray_at(self, path: Str) -> Stray? {
  there = @explain(path) catch _ { return none }
  back = @mirrored().explain(there.path) catch refusal {
    return Stray { path, there, back: :refused(refusal) }
  }

  if model.is_same_path(path, back.path, @left) { return none }
  Stray { path, there, back: :elsewhere(back) }
}
