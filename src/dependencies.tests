// A dependency's functions are judged as helpers are, and only if my code may lead to them.
import server/scenarios { CommandResult }
import ./projects { go_mod, run_on, trip }
import ./samples { File }

const box_source = """
  package mp4

  import (
  \t"encoding/binary"
  \t"errors"
  )

  const HeaderSize = 8

  var ErrShort = errors.New("short box")

  func Check(b []byte) error \{
  \tif len(b) < HeaderSize \{
  \t\treturn ErrShort
  \t}
  \treturn nil
  }

  func Kind(b []byte) string \{
  \treturn string(b[4:8])
  }

  func Body(b []byte) []byte \{
  \tsize := binary.BigEndian.Uint32(b)
  \treturn b[8:size]
  }
  """

const box: File = ("vendor/github.com/acme/go-mp4/box.go", box_source)

test "a dependency's constants and checks count for me" with scenarios {
  source = """
    package cam

    import (
    \t"github.com/acme/go-mp4"
    \t"gopkg.in/yaml.v3"
    )

    func Kind(b []byte) (string, error) \{
    \tif err := mp4.Check(b); err != nil \{
    \t\treturn "", err
    \t}
    \treturn mp4.Kind(b), nil
    }

    func Last(b []byte) byte \{
    \tif len(b) < mp4.HeaderSize \{
    \t\treturn 0
    \t}
    \treturn b[7]
    }

    func HasSettings() bool \{ return yaml.Valid("units: km") }
    """

  files: List<File> = [
    go_mod,
    box,
    (
      "vendor/gopkg.in/yaml.v3/yaml.go",
      `package yaml; func Valid(text string) bool { return text != "" }`,
    ),
    ("vendor/example.com/unused/broken.go", "This isn't code, and nothing imports it.\n"),
    ("trip.go", source),
  ]

  expect run_on(files, "--deps vendor .") == CommandResult {
    stdout: """
      trip.go:8:6: Kind needs 8 bytes of b, and makes its own checks
      trip.go:15:6: Last needs 8 bytes of b, and makes its own checks
      Checked 1 file, and found 0 uncovered reads.

      """,
  }
}

test "a plain need is reported at my call" with scenarios {
  source = """
    package cam

    import "github.com/acme/go-mp4"

    func Second(b []byte) string \{
    \tif len(b) < 12 \{
    \t\treturn ""
    \t}
    \treturn mp4.Kind(b[8:])
    }
    """

  expect run_on([go_mod, box, ("trip.go", source)], "--deps vendor .") == CommandResult {
    exit_code: 1,
    stdout: """
      trip.go:5:6: Second needs 16 bytes of b
      trip.go:9:9: uncovered: mp4.Kind(b[8:]) can be 4 bytes short, for b[4:8] at vendor/github.com/acme/go-mp4/box.go:20:16
      trip.go:9:2: fix: to protect the read above, before this statement, reject the record if len(b) < 16
      Checked 1 file, and found 1 uncovered read.

      """,
  }
}

const payload = """
  package wire

  import "github.com/acme/go-mp4"

  func Payload(b []byte) []byte \{
  \tif len(b) < mp4.HeaderSize || b[4] == 0 \{
  \t\treturn nil
  \t}
  \treturn mp4.Body(b)
  }
  """

test "a read that's sized by the record is reported inside the dependency" with scenarios {
  source = "{payload}\n\nfunc Flags(b []byte) byte \{\n\treturn b[0]\n}"
  expect run_on([go_mod, box, ("wire/trip.go", source)], "--deps vendor .") == CommandResult {
    exit_code: 1,
    stdout: """
      wire/trip.go:5:6: Payload needs 5 bytes of b plus a varying number
      wire/trip.go:12:6: Flags needs 1 byte of b
      wire/trip.go:13:9: uncovered: b[0] can be 1 byte short
      wire/trip.go:13:2: fix: to protect the read above, before this statement, reject the record if len(b) < 1
      vendor/github.com/acme/go-mp4/box.go:25:9: uncovered: b[8:size] can run past the end, by a size from the record, when reached from wire/trip.go:9:9
      vendor/github.com/acme/go-mp4/box.go:25:2: fix: to protect the read above, before this statement, reject the record if int(size) < 8 || len(b) < int(size)
      Checked 1 file, and found 2 uncovered reads (1 in dependencies).

      """,
  }
}

test "a method behind an interface checks for itself" with scenarios {
  gps = """
    package gps

    type Decoder interface \{
    \tSpeed(b []byte) byte
    }

    type ublox struct\{}

    func (ublox) Speed(b []byte) byte \{
    \treturn b[3]
    }

    func New() Decoder \{ return ublox\{} }

    func Depth(b []byte) int \{
    \tif b[0] == 0 \{
    \t\treturn 0
    \t}
    \treturn 1 + Depth(b[1:])
    }
    """

  source = trip("example.com/gps", `func Speed(b []byte) byte { return gps.New().Speed(b) }`)
  files: List<File> = [go_mod, ("vendor/example.com/gps/gps.go", gps), source]
  expect run_on(files, "--deps vendor .") == CommandResult {
    exit_code: 1,
    stdout: """
      trip.go:2:6: Speed needs a varying number of bytes of b, and makes its own checks
      vendor/example.com/gps/gps.go:10:9: uncovered: b[3] can be 4 bytes short
      vendor/example.com/gps/gps.go:10:2: fix: to protect the read above, before this statement, reject the record if len(b) < 4
      Checked 1 file, and found 1 uncovered read (1 in dependencies).

      """,
  }
}

test "a package that doesn't compile stops the run" with scenarios {
  cut_short: File = (box.0, box_source.cut_text("\treturn b[8:size]").0)
  result = run_on([go_mod, cut_short, ("wire/trip.go", payload)], "--deps vendor .")
  expect result.exit_code == 2 and result.stdout == "" and result.stderr.contains(box.0)
}

// Gives the reads that are reported in package d. My own code has checked for 9 bytes of b.
fn reported_inside(dependency: Str, body: Str) -> List<Text> {
  files: List<File> = [
    ("vendor/acme.io/d/d.go", "package d; {dependency}"),
    trip("acme.io/d", "func Decode(b []byte) \{ if len(b) < 9 \{ return }; {body} }"),
  ]

  result = run_on(files, "--deps vendor .")
  expect result.exit_code < 2
    and not result.stdout.lines()
      .any(line => line.starts_with("trip.go") and line.contains("uncovered"))
  result.stdout.lines()
    .filter_map(line => line.cut_text("uncovered: ").1.map(rest => Text(rest.cut(' ').0)))
}

const functions = `func Tag(b []byte) { _ = b[1] }; func Other(b []byte) { _ = b[2] }; `
  + `type T struct{}; func (T) Speed(b []byte) { _ = b[3] }; func (T) Height(b []byte) { _ = b[4] }; `
  + `type I interface { Speed([]byte); Height([]byte) }; `

test "a function only checks for itself if my code leads to a use that isn't followed"
    with scenarios {
  (more, body, reads) = each(
    ("", "d.Tag(b); d.T\{}.Speed(b)", ""),
    ("", "var f func([]byte); f(b); d.Tag(b)", ""),
    ("", "f := d.Tag; f(b)", "b[1]"),
    ("", "defer d.Tag(b)", "b[1]"),
    ("", "go d.T\{}.Speed(b)", "b[3]"),
    ("", "d.T.Speed(d.T\{}, b)", "b[3]"),
    ("", "d.I(d.T\{}).Speed(b); d.T\{}.Height(b)", "b[3]"),
    ("", "var v interface\{ Speed([]byte); Close() }; v.Speed(b)", ""),
    (`func Late(b []byte) { defer Tag(b); I(T{}).Speed(b) }`, "d.Tag(b); d.T\{}.Speed(b)", ""),
    (`func Late(b []byte) { defer Tag(b); I(T{}).Speed(b) }`, "d.Late(b)", "b[1] b[3]"),
    (`func Deep(b []byte) { if b[5] > 0 { Deep(b) } }`, "d.Deep(b)", "b[5]"),
    (`func Run[V I](v V, b []byte) { v.Height(b) }`, "d.Run(d.T\{}, b)", "b[4]"),
    (`func Make() func([]byte) { return func(b []byte) { _ = b[5] } }`, "d.Tag(b)", ""),
    (`func Make() func([]byte) { return func(b []byte) { _ = b[5] } }`, "d.Make()(b)", "b[5]"),
    (`var Parse = func(b []byte) { _ = b[5] }`, "d.Parse(b)", ""),
    (`var All = []func([]byte){Tag}; var _ I = (*T)(nil)`, "d.Tag(b)", ""),
    (`var All = []func([]byte){Tag}`, "d.All[0](b)", "b[1]"),
    (`var all []func([]byte); func init() { all = append(all, Other) }`, "", "b[2]"),
    (`var text string; var first = text[0]`, "", "text[0]"),
    ("\n//go:linkname Other\nvar _ = 1", "", "b[2]"),
  )

  expect reported_inside(functions + more, body).join(" ") == reads
}

test "a type that fits an interface by a type argument or a missing package is behind it"
    with scenarios {
  (dependency, body) = each(
    (
      `type T[V any] struct{}; func (T[V]) Speed(b []byte, _ interface{ Get() V }) { _ = b[3] }`,
      `interface{ Speed([]byte, interface{ Get() int }) }(d.T[int]{}).Speed(b, nil)`,
    ),
    (
      `import "acme.io/sd"; type T struct{ sd.Card }; func (T) Speed(b []byte) { _ = b[3] }`,
      `var v interface{ Speed([]byte); Close() }; v.Speed(b)`,
    ),
    (
      `import "acme.io/sd"; type T struct{}; func (T) Speed(b []byte) { _ = b[3] }; func Run(b []byte) { sd.Must(T{}).Speed(b) }`,
      `d.Run(b)`,
    ),
  )

  expect reported_inside(dependency, body) == ["b[3]"]
}

test "a dependency's interface doesn't make my own helper check for itself" with scenarios {
  files: List<File> = [
    ("vendor/acme.io/d/d.go", `package d; type I interface { last([]byte) }`),
    trip(
      "acme.io/d",
      `type t struct{}; func (t) last(b []byte) { _ = b[0] }; func F() { t{}.last([]byte{1}) }`,
    ),
  ]

  expect run_on(files, "--deps vendor .").exit_code == 0
}

const with_methods =
  `import ("encoding/json"; "errors"; "fmt"; "io"; "reflect"; "sort"; "text/template"); `
    + `type Box []byte; func (x Box) String() string { return string(x[1]) }; `
    + `func (x Box) Kind() byte { return x[2] }; `
    + `type Time struct{}; func (*Time) UnmarshalJSON(b []byte) error { _ = b[3]; return nil }; `
    + `type Rows []byte; func (Rows) Len() int { return 9 }; func (Rows) Less(i, j int) bool { return true }; `
    + `func (x Rows) Swap(i, j int) { _ = x[4] }; `
    + `type Fault []byte; func (Fault) Error() string { return "" }; func (x Fault) Unwrap() error { _ = x[5]; return nil }; `
    + `type Card struct{}; func (Card) Read(b []byte) (int, error) { return int(b[6]), nil }; `
    + `func Show(v any) { fmt.Print(v) }; func ShowBytes[V ~[]byte](v V) { fmt.Print(v) }; `
    + `func Load[V any](b []byte, _ func(V)) { json.Unmarshal(b, new(V)) }; `

test "a method checks for itself if the library may call it" with scenarios {
  (body, reads) = each(
    (`_ = Box(b).String(); new(Time).UnmarshalJSON(b); fmt.Print(1, "")`, ""),
    (`var visit func(Box); visit(Box(b))`, ""),
    (`fmt.Print(Box(b)); Box(b).Kind()`, "x[1]"),
    (`Show(Box(b))`, "x[1]"),
    (`ShowBytes(Box(b))`, "x[1]"),
    (`Load(b, func(Time) {})`, "b[3]"),
    (`show := fmt.Print; show(map[int][]Box{})`, "x[1]"),
    (`panic(Box(b))`, "x[1]"),
    (`var v struct{ At []*Time }; json.Unmarshal(b, &v)`, "b[3]"),
    (`var v struct{ at []*Time }; json.Unmarshal(b, &v)`, ""),
    (`sort.Sort(Rows(b))`, "x[4]"),
    (`errors.Is(Fault(b), io.EOF)`, "x[5]"),
    (`io.EOF = Fault(b)`, "x[5]"),
    (`(&io.LimitedReader{R: Card{}, N: 9}).Read(b)`, "b[6]"),
    (`template.New("").Execute(nil, Box(b))`, "x[1] x[2]"),
    (`reflect.ValueOf(Box(b)).MethodByName("Kind").Call(nil)`, "x[1] x[2]"),
  )

  expect reported_inside("{with_methods}func Run(b []byte) \{ {body} }", "d.Run(b)").join(" ")
    == reads
}

test "a package that wasn't given may call any exported method of what it gets" with scenarios {
  (body, reads) = each(
    (`sd.Register(T{})`, "b[3] b[4]"),
    (`_ = sd.Config{Body: T{}}`, "b[3] b[4]"),
    (`sd.Default = T{}`, "b[3] b[4]"),
    (`sd.Out <- T{}`, "b[3] b[4]"),
    (`_ = T{}; sd.Log(sd.Level)`, ""),
  )

  dependency = "import \"acme.io/sd\"; {functions}func Run() \{ {body} }"
  expect reported_inside(dependency, "d.Run()").join(" ") == reads
}

fn trusted(package: Str) -> Text {
  "shortrec: warning: package {package} is trusted, so what its functions need isn't known\n"
}

test "a trusted package's reads aren't reported or counted" with scenarios {
  files: List<File> = [go_mod, box, ("wire/trip.go", payload)]
  expect run_on(files, "--deps vendor --trust github.com/acme .") == CommandResult {
    stdout: """
      wire/trip.go:5:6: Payload needs 5 bytes of b, and makes its own checks
      Checked 1 file, and found 0 uncovered reads.

      """,
    stderr: trusted("github.com/acme/go-mp4"),
  }
}

test "trust goes by whole names, and a trusted package's checks cover nothing" with scenarios {
  (trust, is_trusted) = each(
    ("github.com/acme/go-mp4", true),
    ("github.com/", true),
    ("acme.io --trust github.com/acme --trust github.com", true),
    ("github.com/acme/go", false),
    ("github.com/acme/go-mp4/box", false),
    ("encoding/binary", false),
  )

  source =
    trip("github.com/acme/go-mp4", `func F(b []byte) { if mp4.Check(b) == nil { _ = b[7] } }`)
  other: File = ("other/other.go", `package other; import _ "github.com/acme/go-mp4"`)
  result = run_on([go_mod, box, source, other], "--deps vendor --trust {trust} .")
  expect result.stdout.contains("b[7] can be 8 bytes short") == is_trusted
  expect result.stderr == if is_trusted { trusted("github.com/acme/go-mp4") } else { "" }
}

test "the given code is never trusted" with scenarios {
  files: List<File> = [
    go_mod,
    trip("example.com/cam/wire", `func F(b []byte) { wire.Tag(b) }`),
    ("wire/wire.go", `package wire; func Tag(b []byte) { _ = b[0] }`),
  ]

  expect run_on(files, "--trust example.com .") == run_on(files, ".")
}

test "a package behind a trusted one is still checked where my code may lead to it" with scenarios {
  glue = `package glue; import "acme.io/d"; const Size = 2; func New() d.I { d.Other(nil); return d.T{} }; `
    + `func Use(v any) { v.(interface{ Height([]byte) }).Height(unchecked) }`
  (body, read) = each(
    (`_ = b[glue.Size]`, "b[glue.Size]"),
    (`glue.New().Speed(b)`, "b[3]"),
    (`glue.Use(glue.Made)`, "b[4]"),
  )

  files: List<File> = [
    ("vendor/acme.io/d/d.go", "package d; {functions}"),
    ("vendor/acme.io/glue/glue.go", "{glue}; var Made d.T"),
    trip("acme.io/glue", "func Decode(b []byte) \{ {body} }"),
  ]

  result = run_on(files, "--deps vendor --trust acme.io/glue .")
  expect result.stderr == trusted("acme.io/glue")
  expect result.stdout.contains("uncovered: {read} ")
    and result.stdout.contains("found 1 uncovered")
}

test "a trusted package's declarations still have to compile" with scenarios {
  source = each("func F() \{", "const Size int = missing")
  files: List<File> = [("vendor/acme.io/d/d.go", "package d; {source}"), trip("acme.io/d", "")]
  expect run_on(files, "--deps vendor --trust acme.io .").exit_code == 2
}
