// A package that wasn't given may add to what's reported, and may never take away from it.
import ./go_reader { InvalidGo }
import ./samples { File, findings_of, read_alone }

const sd = """
  package sd
  import "encoding/binary"
  type Tag int; type Points []int; type Table map[int]int; type Pair struct \{ A int }
  const Speed, Last Tag = 1, 9; const Size = 8
  var All [][]byte; var Tags []Tag; var Out chan int; var Any any; var Order binary.ByteOrder
  func Must[T any](value T) T \{ return value }; func Read() []byte \{ return nil }
  """

// Gives the lines of t.go that have an uncovered read. The first of these is line 1.
fn reported_beside_sd(lines: [Text], is_sd_given: Bool) -> Set<Int> {
  header = `package trip; import ("encoding/binary"; "unsafe"; "example.com/sd"); `
  var files: List<File> = [
    ("go.mod", "module example.com/cam"),
    ("t.go", header + lines.join("\n")),
  ]
  if is_sd_given {
    files.extend([("sd/go.mod", "module example.com/sd"), ("sd/sd.go", sd)])
  }

  Set.of(findings_of(read_alone(files)).map(finding => Int(finding.site.position.line)))
}

// Each panics if b has just 4 bytes. Its helpers' other calls are all covered.
fn decoder(id: Int, body: Str) -> Text {
  source = `type dec# struct{}; func (dec#) last(b []byte) int { return int(b[7]) }; `
    + `func last#(b []byte) int { return int(b[7]) }; func Decode#(b []byte) { `
    + `if len(b) > 7 { last#(b); dec#{}.last(b) }; if len(b) < 4 { return }; BODY }`
  source.replace("BODY", body).replace("#", "{id}")
}

fn expect_each_reported(bodies: [Text]) {
  lines = List.filled_by(bodies.size, at => decoder(at, bodies[at]))
  for is_sd_given in [true, false] {
    found = reported_beside_sd(lines, is_sd_given)
    missed = List.filled_by(bodies.size, at => at).filter(at => not found.has(at + 1))
    expect missed.map(at => copy bodies[at]) == []
  }
}

const reads: List<Text> = [
  `int(b[7])`,
  `len(b[8:])`,
  `int(binary.BigEndian.Uint64(b))`,
  `int([8]byte(b)[0])`,
  `last#(b)`,
  `dec#{}.last(b)`,
  `[]func([]byte) int{last#}[0](b)`,
  `func(c []byte) int { size := sd.Size; return int(c[7]) + size }(b)`,
  `sd.Must(dec#{}).last(b)`,
  `int(sd.Order.Uint64(b))`,
  `int([sd.Size]byte(b)[0])`,
  `int((*[8]byte)(sd.Read())[0])`,
]

const places: List<Text> = [
  `_ = make(sd.Points, READ)`,
  `_ = make(sd.Points, 0, READ)`,
  `_ = append(sd.Tags, sd.Tag(READ))`,
  `_ = min(sd.Size, READ)`,
  `_ = map[sd.Tag]int{sd.Speed: READ}`,
  `_ = map[sd.Tag]struct{ n int }{sd.Speed: {n: READ}}`,
  `_ = map[sd.Tag][][]int{sd.Speed: {{1: READ}}}`,
  `_ = map[sd.Tag]any{sd.Speed: map[sd.Tag]int{sd.Last: READ}}`,
  `_ = sd.Table{READ: 1}`,
  `_ = sd.Table{1: READ}`,
  `_ = []sd.Pair{{A: READ}}`,
  `_ = []int{sd.Last: READ}`,
  `_ = sd.Tags[READ]`,
  `_ = sd.Tags[sd.Size:READ]`,
  `_ = sd.Size + READ`,
  `_ = sd.Must[int](READ)`,
  `sd.Any.(func(int))(READ)`,
  `sd.Any, _ = 1, READ`,
  `sd.Out <- READ`,
  `select { case sd.Out <- READ: }`,
  `switch sd.Size { case (READ): }`,
  `switch sd.Any.(type) { case sd.Tag: _ = READ }`,
  `var at [9]int; for at[(READ)] = range sd.Tags {}`,
  `defer sd.Must(READ)`,
]

test "a read is reported wherever it stands among a missing package's names" {
  read = each(reads)
  expect_each_reported(places.map(place => place.replace("READ", read)))
}

test "a missing package's values and sizes may undo a check" {
  expect_each_reported([
    `for _, b = range sd.All {}; _ = b[3]`,
    `b, _ = sd.Read(), 1; _ = b[3]`,
    `_ = map[sd.Tag]any{sd.Speed: func() int { b = nil; return 0 }()}; _ = b[3]`,
    `p := map[sd.Tag]*[]byte{sd.Speed: &b}; *p[sd.Speed] = nil; _ = b[3]`,
    `for at := range []int{sd.Last: 1} { _ = b[at] }`,
  ])
}

test "what can't be a read isn't taken for one" {
  body = `_ = sd.Order.Uint64("key"); _ = sd.Uint64(b); _ = (*[8]byte)(unsafe.Pointer(sd.At))`
  lines = [decoder(0, body)]
  expect reported_beside_sd(lines, false).is_empty()
}

test "an array whose length rests on a missing package may be refused, but is never guessed at" {
  body = each(`_ = b[len([...]int{sd.Last: 1})]`, `type id [sd.Size]byte; _ = id(b)`)
  lines = [decoder(0, body)]
  expect reported_beside_sd(lines, true).size == 1
  expect reported_beside_sd(lines, false) fails InvalidGo { .. }
}
