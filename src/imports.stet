// Reads the given go.mod files, and says where an import may be in a folder of dependencies. It's
// golang/load/modules.go that decides whether an import is looked for there at all.
import unicode
import ./go_reader { Import, Module, SourceFile }

pub fn is_module_file(path: Str) -> Bool { path == "go.mod" or path.ends_with("/go.mod") }

// Whether an import path is this one or below it, by whole names.
pub fn is_within(path: Str, top: Str) -> Bool { path == top or path.starts_with(top + "/") }

pub data Requirement { module: Text, version: Text, file: Text }

// What all the given module files say, taken together.
pub data Modules {
  given: List<Module> = [],
  required: List<Requirement> = [],
  replaced: List<Text> = [],
}

// Takes the go.mod files out of the list, and reads them.
pub fn take_modules(edit files: List<SourceFile>) -> Modules {
  var modules = Modules {}
  for file in files {
    if is_module_file(file.path) { modules.add(file.path, file.contents.utf8_lossy()) }
  }

  files.retain(file => not is_module_file(file.path))
  modules
}

fn Modules.add(edit self, file: Str, go_mod: Str) {
  first = @required.size
  var block = ""
  for whole in go_mod.lines() {
    line = whole.cut_text("//").0.trim()
    if line.strip_suffix("(") is some(verb) {
      block = verb
    } else if line == ")" {
      block = ""
    } else {
      match "{block} {line}".words().map(word => Text(word.trim_chars(quotes))) {
        ["require", module, version] => @required.push(Requirement { module, version, file })
        ["replace", module, ..] => @replaced.push(module)
        else => {}
      }
    }
  }

  requires = @required[first..].map(own => copy own.module)
  @given.push(Module { file, name: name_in(go_mod), requires })
}

fn name_in(go_mod: Str) -> Text {
  for line in go_mod.split('\n') {
    if unicode.words(line) is ["module", name, ..] { return name.trim_chars("\"") }
  }

  ""
}

const quotes = ascii_set("\"`")

// Returns the module in a cache that an import has to come from, or none if no copy will do. It's
// for the code whose go.mod is this file.
fn Modules.cached(self, path: Str, file: Str) -> Requirement? {
  // The harm that must never happen: code gets a version that its own go.mod didn't choose, or that
  // another of my modules disputes.
  claim if result is some(used) {
    @required.has(used)
      and used.file == file
      and not @replaced.has(used.module)
      and every other in @required {
        if other.module == used.module { other.version == used.version }
      }
  }

  claim if result is some(used) {
    is_within(path, used.module) and every other in @required {
      if other.file == file and is_within(path, other.module) {
        other.module.size <= used.module.size
      }
    }
  }

  // Only a doubt about the longest match keeps a required module from being used.
  claim every own in @required {
    if result is none and own.file == file and is_within(path, own.module) {
      any doubted in @required {
        doubted.file == file
          and is_within(path, doubted.module)
          and doubted.module.size >= own.module.size
          and (@replaced.has(doubted.module) or any other in @required {
            other.module == doubted.module and other.version != doubted.version
          })
      }
    }
  }

  longest = try @matching(path, file).max_by(own => own.module.size)
  is_disputed =
    @required.any(own => own.module == longest.module and own.version != longest.version)
  if is_disputed or @replaced.has(longest.module) { none } else { longest }
}

// Returns the modules that a go.mod requires and that may have this package.
fn Modules.matching(self, path: Str, file: Str) -> List<Requirement> {
  @required.filter(own => own.file == file and is_within(path, own.module))
}

// A cache may be on a disk that can't tell capitals from small letters.
fn escaped(name: Str) -> Text {
  name.char_list().map(c => if c is 'A'..='Z' { "!{c.lower_ascii()}" } else { "{c}" }).join("")
}

// Returns the paths to try in each folder: a vendor folder's, and then a cache's.
pub fn Modules.places(self, wanted: Import) -> List<Text> {
  // That would let an import choose its own version.
  if wanted.path.contains("@") { return [] }

  used = @cached(wanted.path, wanted.module_file) else return [wanted.path]
  below = wanted.path.trim_prefix(used.module)
  [wanted.path, "{escaped(used.module)}@{escaped(used.version)}{below}"]
}
