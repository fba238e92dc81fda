import ./samples { uncovered, uncovered_in, uncovered_lines }

// Each of these is safe for a slice of any length, and can fail if LAST is one more.
const safe_for_any_length = [
  "_ = S[LAST:]",
  "_ = S[:LAST]",
  "_ = S[len(S)+LAST:]",
  "_ = S[:len(S)/2+LAST]",
  "_ = S[len(S)>>1+LAST:]",
  "_ = S[:len(S)/4*4+LAST]",
  "_ = S[len(S)%4+LAST:]",
  "_ = S[:len(S)&^3+LAST]",
  "_ = S[:len(S)&3+LAST]",
  "_ = S[:uint(len(S))/2+LAST]",
  "_ = S[:min(len(S), 10)+LAST]",
  "_ = S[max(len(S)-2, 0)+LAST:]",
  "k := len(S); _ = S[:k+LAST]",
  "var out [8]byte; _ = out[:copy(out[:], S)+LAST]",
  "var out [8]byte; if len(S) <= 4 \{ _ = out[:2*len(S)+LAST] }",
  "if len(S) == 0 \{ return }; _ = S[LAST]",
  "if k := len(S); k != 0 \{ for range n \{ _ = S[LAST] } }",
  "if string(S) == `` \{ return }; _ = S[len(S)-1+LAST]",
  "switch len(S) \{ case 1, 0: default: _ = S[1+LAST] }",
  "if len(S) != 0 \{ at(S, LAST) }",
  "for i := range len(S) / 3 \{ _ = S[3*i+2+LAST] }",
  "if size := uint64(n); size <= uint64(len(S)) \{ _ = S[:size+LAST] }",
  "var out [8]byte; k := min(len(S), 8); _ = out[:k+LAST]",
  "upTo(S, LAST)",
  "upTo(S, len(S)/2+LAST)",
  "var out [8]byte; upTo(out[:], min(len(S), 8)+LAST)",
]

test "what's safe for a slice of any length is safe after an uncovered drop" {
  (drop, slice) = each(
    ("b = b[4:]", "b"),
    ("c := b[:n]", "c"),
    ("b = b[n:]", "b"),
    ("s := string(b)[uint8(n):]", "s"),
    ("r.skip(2)", "r.buf"),
  )

  last = each(0, 1)
  var lines = [
    "type reader struct \{ buf []byte }; func (r *reader) skip(n int) \{ r.buf = r.buf[n:] }",
    "func at[T string | []byte](b T, n int) \{ _ = b[n] }; func upTo[T string | []byte](b T, n int) \{ _ = b[:n] }",
  ].map(line => Text(line))
  var wanted = List<Int>()
  for at, read in safe_for_any_length {
    lines.push("func Decode{at}(b []byte, n int, r *reader) \{ {drop}; if false \{ r.skip(0) }")
    wanted.push(lines.size)
    lines.push("{read.replace("LAST", "{last}").replace("S", slice)} }")
    if last == 1 { wanted.push(lines.size) }
  }

  expect uncovered_lines(lines.join("\n")) == wanted
}

test "an uncovered drop is still no check, for the rest of the slice or for the whole" {
  expect uncovered_in("c := b[4:]; _ = len(c) / 2; _ = c[:]; _ = c[0]; _ = b[3]; _ = b[len(b)-4:]")
    == ["b[4:] by 4", "c[0] by 5", "b[3] by 4", "b[len(b) - 4:] starts_before"]
  expect uncovered_in("if len(b) == 2 \{ b = b[4:]; _ = b[:]; _ = b[0] }")
    == ["b[4:] by 2", "b[0] by 3"]
  expect uncovered(`func f(b, c []byte) { _ = b[0] }; func F(b []byte) { f(b, b[4:]) }`)
    == ["b[4:] by 4", "f(b, b[4:]) by 1"]
}

test "a read of the whole may name the length of what's left" {
  expect uncovered_in("c := b[4:]; _ = b[:len(c)]; _ = b[:len(b)-len(c)]; _ = b[len(b)-len(c)]")
    == ["b[4:] by 4", "b[len(b) - len(c)] by 5"]
}
