import ./samples { uncovered_in }

test "a read with no check is short by all that it reaches" {
  expect uncovered_in("_ = b[3]; _ = b[0]; _ = b[2:6]; _ = [8]byte(b)")
    == ["b[3] by 4", "b[0] by 1", "b[2:6] by 6", "[8]byte(b) by 8"]
}

test "dropping bytes lowers the known length by exactly that many" {
  expect uncovered_in("h := b[:8]; h = h[3:]; h = h[1:]; _ = h[3]; _ = h[4]")
    == ["b[:8] by 8", "h[4] by 1"]
}

test "strings and arrays of bytes are checked too, and other slices aren't" {
  expect uncovered_in(`s := string(b[:2]) + "x"; _ = s[2]; _ = s[3]`) == ["b[:2] by 2", "s[3] by 1"]
  expect uncovered_in("var a [16]byte; _ = a[n&15]; _ = a[n&31]") == ["a[n & 31] by 16"]
  expect uncovered_in("var xs []int; _ = xs[3]") == []
}

test "making a buffer of an unchecked size isn't a read, and an int has 64 bits" {
  start = `if len(b) < 4 { return }; size := int(binary.BigEndian.Uint32(b)); `
  expect uncovered_in(start + `_ = make([]byte, size)`) == []
  expect uncovered_in(start + `if size <= len(b) { _ = b[:size] }`) == []
}

test "all the values of an assignment are taken before any is stored" {
  expect uncovered_in(`x, y := "a", "abc"; x, y = y, x; _ = x[2]; _ = y[2]`) == ["y[2] by 2"]
}

test "each way of writing a check guarantees exactly its bytes" {
  check = each(
    "if len(b) < 4 \{ return }",
    "if len(b) <= 3 \{ return }",
    "if 4 > len(b) \{ return }",
    "if !(len(b) >= 4) \{ return }",
    "if len(b) != 4 \{ return }",
    "if len(b)-1 < 3 \{ return }",
    "if len(b)/2 < 2 \{ return }",
    "if flag || len(b) < 4 \{ return }",
    "if ok := len(b) > 3; !ok \{ return }",
    "if string(b) != \"TRIP\" \{ return }",
    "switch len(b) \{ case 0, 1, 2, 3: return }",
    "switch len(b) \{ case 9, 4: default: return }",
    "switch \{ case len(b) >= 4: break; default: return }",
  )

  expect uncovered_in("{check}; _ = b[3]; _ = b[4]") == ["b[4] by 1"]
}

test "a check has to be on every path" {
  expect uncovered_in(`if flag { if len(b) < 4 { return } }; _ = b[3]`) == ["b[3] by 4"]
  expect uncovered_in(`if flag && len(b) < 4 { return }; if flag { _ = b[3] }`) == []
  expect uncovered_in(`_ = len(b) > 1 && b[1] == 0 || b[0] == 0`) == ["b[0] by 1"]
  expect uncovered_in(`switch { case flag: fallthrough; case len(b) > 0: _ = b[0] }`)
    == ["b[0] by 1"]
  expect uncovered_in(`if flag { goto read }; if len(b) < 1 { return }; read: _ = b[0]`)
    == ["b[0] by 1"]
  expect uncovered_in(`if len(b) < 1 { return }; again: _ = b[0]; b = b[:0]; goto again`)
    == ["b[0] by 1"]
  expect uncovered_in(`if b != nil { _ = b[0] }`) == ["b[0] by 1"]
}

test "what all paths know survives when there are too many to follow" {
  optional_fields = `if b[0]&1 != 0 { at += 2 }; `.repeat(40)
  body = "at := 1; {optional_fields}; _ = b[at]; _ = b[at+1]"
  expect uncovered_in("if len(b) < 82 \{ return }; {body}") == ["b[at + 1] by 1"]
}

test "a size from the record is only trusted once it's checked" {
  start = `if len(b) < 1 { return }; size := b[0]; `
  expect uncovered_in(start + `_ = b[1:1+int(size)]`) == ["b[1:1 + int(size)] by 255"]
  expect uncovered_in(start + `if len(b) > int(size) { _ = b[1:1+int(size)] }`) == []

  // A size of 255 wraps to 0 in these checks.
  expect uncovered_in(start + `if len(b) >= int(size+1) { _ = b[1:1+int(size)] }`).size == 1
  expect uncovered_in(start + `if len(b) >= int(size+1) { _ = b[1:size+1] }`)
    == ["b[1:size + 1] ends_before"]
  expect uncovered_in(start + `if n := int(int8(size)); n <= len(b) { _ = b[:n] }`)
    == ["b[:n] ends_before"]
  expect uncovered_in(`if n >= 0 && n+4 <= len(b) { _ = b[n] }`) == ["b[n] runs_past"]
  expect uncovered_in(`if n >= 0 && n <= len(b)-4 { _ = b[n+3] }`) == []
}

test "a check still counts once its sum is known not to wrap" {
  body = `size := uint8(n); if len(b) <= int(size+6) || size > 99 { return }; _ = b[size+6]; _ = b[size+7]`
  expect uncovered_in(body) == ["b[size + 7] by 1"]
}

test "setting bits in a checked number doesn't make it huge" {
  body = `if len(b) < 1 { return }; b = b[1:]; if len(b) < (len(b)|1)+1 { return }; _ = b[len(b)|1]`
  expect uncovered_in(body) == []
}

// Each loop is safe as it stands, and has one uncovered read if LAST is one more.
test "loops that check what's left are covered, to the byte" {
  (body, last) = each(
    (`for i := 0; i < len(b); i++ { _ = b[i+LAST] }`, 0),
    (`for i := range b { _ = b[i+LAST] }`, 0),
    (`for i := range string(b) { _ = b[i+LAST] }`, 0),
    (`for i := range len(b) / 3 { _ = b[3*i+LAST] }`, 2),
    (`for i := len(b) - 1; i >= 0; i-- { _ = b[i+LAST] }`, 0),
    (`for len(b) >= 8 { _ = b[LAST]; b = b[8:] }`, 7),
    (`if len(b)%8 != 0 { return }; for len(b) > 0 { _ = b[LAST]; b = b[8:] }`, 7),
    (`at := 0; for at+4 <= len(b) { at += 4 }; _ = b[at+LAST:]`, 0),
    (`for { if len(b) < 2 { break }; _ = b[LAST] }`, 1),
    (`if n < 0 || n > len(b)/4 { return }; for i := 0; i < n; i++ { _ = b[LAST]; b = b[4:] }`, 3),
    (`for at := 0; at+2 <= len(b); { size := int(b[at+LAST]); at += 2 + size }`, 1),
    (
      `for len(b) >= 2 { k := 2 + int(b[1]); if k > len(b) { return }; _ = b[:k+LAST]; b = b[k:] }`,
      0,
    ),
    (
      `all: for len(b) > 0 { for range n { if len(b) < 4 { break all }; _ = b[LAST]; b = b[2:]; continue all } }`,
      3,
    ),
  )

  expect uncovered_in(body.replace("LAST", "{last}")) == []
  expect uncovered_in(body.replace("LAST", "{last + 1}")).size == 1
}

test "a check before a loop doesn't cover its later passes" {
  expect uncovered_in(`if len(b) < 8 { return }; for range 2 { b = b[4:] }`) == []
  expect uncovered_in(`if len(b) < 8 { return }; for range 3 { b = b[4:] }`) == ["b[4:] by 4"]
  expect uncovered_in(
    `if len(b) < 8 { return }; for i := range n { if i == 900 { b = nil }; _ = b[0] }`
  ) == ["b[0] by 1"]
  expect uncovered_in(`x, y, z := 0, 0, 0; for len(b) > 0 { _ = b[x]; x, y, z = y, z, 1 }`)
    == ["b[x] by 1"]
}

test "a loop that may be left early guarantees nothing about the passes that it skipped" {
  loop_with = `for i := 0; i < 3; i++ { LEAVE; if len(b) < 2*i+2 { return } }; _ = b[5]`
  leave = each(
    "if flag \{ break }",
    "if i == n \{ break }",
    "if flag \{ continue }",
    "if flag \{ i++; continue }",
  )
  expect uncovered_in(loop_with.replace("LEAVE", leave)).size == 1

  counting_down = `at := 6; for range 3 { LEAVE; at -= 2 }; if len(b) > 0 { _ = b[at] }`
  expect uncovered_in(counting_down.replace("LEAVE", "")) == []
  expect uncovered_in(counting_down.replace("LEAVE", "if flag \{ break }")) == ["b[at] by 6"]
}

test "a loop that only seems to be fixed isn't trusted to end" {
  header = each(
    "i := 0; i != 3; i += 2",
    "i := 4; i != 3; i++",
    "i := 0; i < 3 || flag; i++",
    "i := uint8(0); i <= 255; i++",
    "i := 0; i < 3; i += n",
  )

  expect uncovered_in("if len(b) < 1000 \{ return }; for {header} \{ b = b[2:] }") == ["b[2:] by 2"]
}

test "loops may be nested to any depth" {
  body = "{"for range n \{ ".repeat(12)}if len(b) > 1 \{ _ = b[1]; b = b[3:] }{" }".repeat(12)}"
  expect uncovered_in(body) == ["b[3:] by 1"]
}

test "an offset stays exact after many sized fields" {
  field = `if len(b) <= at { return }; n = int(b[at]); if at+1+n > len(b) { return }; _ = b[at+1:at+1+n]; at += 1+n; `
  expect uncovered_in("at := 0; {field.repeat(30)} _ = b[at:]; _ = b[at]") == ["b[at] by 1"]
}

test "a number from the record may size a buffer or index another table, unchecked" {
  expect uncovered_in("""
    kinds, rest := []string\{"drive", "park"}, make(chan []byte)
    if len(b) < 5 \{ return }
    rest <- b[5:]
    _, _ = kinds[b[0]], make([]reader, binary.BigEndian.Uint32(b[1:]))
    """)
    == []
}
