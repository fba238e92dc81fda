// Says where an import may be in a folder of dependencies.
import ./go_reader { Import }

// Whether an import path is this one or below it, by whole names.
pub fn is_within(path: Str, top: Str) -> Bool { path == top or path.starts_with(top + "/") }

pub data Requirement { module: Text, version: Text }

// What all the given module files say, taken together.
pub data Modules { required: List<Requirement> = [], replaced: List<Text> = [] }

pub fn Modules.add(edit self, go_mod: Str) {
  var block = ""
  for whole in go_mod.lines() {
    line = whole.cut_text("//").0.trim()
    if line.strip_suffix("(") is some(verb) {
      block = verb
    } else if line == ")" {
      block = ""
    } else {
      match "{block} {line}".words().map(word => Text(word.trim_chars(quotes))) {
        ["require", module, version] => @required.push(Requirement { module, version })
        ["replace", module, ..] => @replaced.push(module)
        else => {}
      }
    }
  }
}

const quotes = ascii_set("\"`")

// Returns the module in a cache that an import has to come from, or none if no copy will do.
fn Modules.cached(self, path: Str) -> Requirement? {
  // The harm that must never happen: a module of mine asks for something other than this copy.
  claim if result is some(used) {
    @required.has(used) and not @replaced.has(used.module) and every other in @required {
      if other.module == used.module { other.version == used.version }
    }
  }

  claim if result is some(used) {
    is_within(path, used.module) and every other in @required {
      if is_within(path, other.module) { other.module.size <= used.module.size }
    }
  }

  // Only a doubt about the longest match keeps a required module from being used.
  claim every own in @required {
    if result is none and is_within(path, own.module) {
      any doubted in @required {
        is_within(path, doubted.module)
          and doubted.module.size >= own.module.size
          and (@replaced.has(doubted.module) or any other in @required {
            other.module == doubted.module and other.version != doubted.version
          })
      }
    }
  }

  longest = try @required.filter(own => is_within(path, own.module)).max_by(own => own.module.size)
  is_disputed =
    @required.any(own => own.module == longest.module and own.version != longest.version)
  if is_disputed or @replaced.has(longest.module) { none } else { longest }
}

// A cache may be on a disk that can't tell capitals from small letters.
fn escaped(name: Str) -> Text {
  name.char_list().map(c => if c is 'A'..='Z' { "!{c.lower_ascii()}" } else { "{c}" }).join("")
}

// Returns the paths to try in each folder: a vendor folder's, and then a cache's.
pub fn Modules.places(self, wanted: Import) -> List<Text> {
  // That would let an import choose its own version.
  if wanted.path.contains("@") { return [] }

  // A folder could only have another copy of the importer's own module.
  is_in_inner_module = @required.any(
    own => is_within(wanted.path, own.module) and own.module.size > wanted.module.size
  )
  if is_within(wanted.path, wanted.module) and not is_in_inner_module { return [] }

  used = @cached(wanted.path) else return [wanted.path]
  below = wanted.path.trim_prefix(used.module)
  [wanted.path, "{escaped(used.module)}@{escaped(used.version)}{below}"]
}
