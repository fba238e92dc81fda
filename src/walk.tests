import ./samples { uncovered_in }

test "a read with no check is short by all that it reaches" {
  expect uncovered_in("_ = b[3]; _ = b[0]; _ = b[2:6]; _ = [8]byte(b)")
    == ["b[3] by 4", "b[0] by 1", "b[2:6] by 6", "[8]byte(b) by 8"]
}

test "dropping bytes lowers the known length by exactly that many" {
  expect uncovered_in("h := b[:8]; h = h[3:]; h = h[1:]; _ = h[3]; _ = h[4]")
    == ["b[:8] by 8", "h[4] by 1"]
}

test "strings and arrays of bytes are checked too, and other slices aren't" {
  expect uncovered_in(`s := string(b[:2]) + "x"; _ = s[2]; _ = s[3]`) == ["b[:2] by 2", "s[3] by 1"]
  expect uncovered_in("var a [16]byte; _ = a[n&15]; _ = a[n&31]") == ["a[n & 31] by 16"]
  expect uncovered_in("var xs []int; _ = xs[3]") == []
}

test "all the values of an assignment are taken before any is stored" {
  expect uncovered_in(`x, y := "a", "abc"; x, y = y, x; _ = x[2]; _ = y[2]`) == ["y[2] by 2"]
}

test "each way of writing a check guarantees exactly its bytes" {
  check = each(
    "if len(b) < 4 \{ return }",
    "if len(b) <= 3 \{ return }",
    "if 4 > len(b) \{ return }",
    "if !(len(b) >= 4) \{ return }",
    "if len(b) != 4 \{ return }",
    "if len(b)-1 < 3 \{ return }",
    "if len(b)/2 < 2 \{ return }",
    "if flag || len(b) < 4 \{ return }",
    "if ok := len(b) > 3; !ok \{ return }",
    "if string(b) != \"TRIP\" \{ return }",
    "switch len(b) \{ case 0, 1, 2, 3: return }",
    "switch len(b) \{ case 9, 4: default: return }",
    "switch \{ case len(b) >= 4: break; default: return }",
  )

  expect uncovered_in("{check}; _ = b[3]; _ = b[4]") == ["b[4] by 1"]
}

test "a check has to be on every path" {
  expect uncovered_in(`if flag { if len(b) < 4 { return } }; _ = b[3]`) == ["b[3] by 4"]
  expect uncovered_in(`if flag && len(b) < 4 { return }; if flag { _ = b[3] }`) == []
  expect uncovered_in(`_ = len(b) > 1 && b[1] == 0 || b[0] == 0`) == ["b[0] by 1"]
  expect uncovered_in(`switch { case flag: fallthrough; case len(b) > 0: _ = b[0] }`)
    == ["b[0] by 1"]
  expect uncovered_in(`if flag { goto read }; if len(b) < 1 { return }; read: _ = b[0]`)
    == ["b[0] by 1"]
  expect uncovered_in(`if len(b) < 1 { return }; again: _ = b[0]; b = b[:0]; goto again`)
    == ["b[0] by 1"]
  expect uncovered_in(`if b != nil { _ = b[0] }`) == ["b[0] by 1"]
}

test "what all paths know survives when there are too many to follow" {
  optional_fields = `if b[0]&1 != 0 { at += 2 }; `.repeat(40)
  body = "at := 1; {optional_fields}; _ = b[at]; _ = b[at+1]"
  expect uncovered_in("if len(b) < 82 \{ return }; {body}") == ["b[at + 1] by 1"]
}

test "a size from the record is only trusted once it's checked" {
  start = `if len(b) < 1 { return }; size := b[0]; `
  expect uncovered_in(start + `_ = b[1:1+int(size)]`) == ["b[1:1 + int(size)] by 255"]
  expect uncovered_in(start + `if len(b) > int(size) { _ = b[1:1+int(size)] }`) == []

  // A size of 255 wraps to 0 in these checks.
  expect uncovered_in(start + `if len(b) >= int(size+1) { _ = b[1:1+int(size)] }`).size == 1
  expect uncovered_in(start + `if len(b) >= int(size+1) { _ = b[1:size+1] }`)
    == ["b[1:size + 1] ends_before"]
  expect uncovered_in(start + `if n := int(int8(size)); n <= len(b) { _ = b[:n] }`)
    == ["b[:n] ends_before"]
  expect uncovered_in(`if n >= 0 && n+4 <= len(b) { _ = b[n] }`) == ["b[n] runs_past"]
  expect uncovered_in(`if n >= 0 && n <= len(b)-4 { _ = b[n+3] }`) == []
}
