// Says where an import may be in a folder of dependencies.
import ./go_reader { Import }

// Whether an import path is this one or below it, by whole names.
pub fn is_within(path: Str, top: Str) -> Bool { path == top or path.starts_with("{top}/") }

// Returns the paths to try in each folder, in order.
pub fn places(wanted: Import) -> List<Text> {
  // It could only be another copy of the importer's own module.
  if is_within(wanted.path, wanted.module) { return [] }
  [wanted.path]
}
