// The player's description, while it's still being written.
import ./sticker { Detail, Feature, Sticker }

// It has at most one detail for each feature.
pub type Draft { by_feature: [Detail?; 6] = [none; 6] }

// A draft always lacks a feature, since with all six it becomes the sticker to file.
pub type Progress = unfinished(Draft) | finished(Sticker)

pub fn Draft.new() -> Draft { Draft {} }

// A new detail replaces the one that its feature had.
pub fn Draft.adding(self, details: [Detail]) -> Progress {
  var draft = copy self
  for detail in details { draft.by_feature[Int(detail.feature)] = detail }
  if Sticker.of(draft.details()) is some(sticker) { :finished(sticker) } else { :unfinished(draft) }
}

// The form asks for the first feature that's missing.
pub fn Draft.wanted(self) -> Feature {
  Feature.all.first_where(feature => @by_feature[Int(feature)] is none)
    else panic("a draft always lacks a feature")
}

// What to tell a player who gives these details, if none is for the feature that was asked for.
pub fn Draft.notice(self, details: [Detail]) -> Text? {
  wanted = @wanted()
  if details.is_empty() or details.any(detail => detail.feature == wanted) { return none }
  "That doesn't name the {wanted.name}, but it's now in your description."
}

// An empty draft isn't shown.
pub fn Draft.summary(self) -> Text? {
  entries = @details().map(detail => "{detail.feature.name} {detail.name}")
  if entries.is_empty() { return none }
  "So far: {entries.join(", ")}. To change one, name another."
}

// In the features' order.
fn Draft.details(self) -> List<Detail> { @by_feature.filter_map(detail => detail) }
