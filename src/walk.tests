import ./samples { uncovered_in }

test "a read with no check is short by all that it reaches" {
  expect uncovered_in("_ = b[3]; _ = b[0]; _ = b[2:6]; _ = [8]byte(b)")
    == ["b[3] by 4", "b[0] by 1", "b[2:6] by 6", "[8]byte(b) by 8"]
}

test "dropping bytes lowers the known length by exactly that many" {
  expect uncovered_in("h := b[:8]; h = h[3:]; h = h[1:]; _ = h[3]; _ = h[4]")
    == ["b[:8] by 8", "h[4] by 1"]
}

test "strings and arrays of bytes are checked too, and other slices aren't" {
  expect uncovered_in(`s := string(b[:2]) + "x"; _ = s[2]; _ = s[3]`) == ["b[:2] by 2", "s[3] by 1"]
  expect uncovered_in("var a [16]byte; _ = a[n&15]; _ = a[n&31]") == ["a[n & 31] by 16"]
  expect uncovered_in("var xs []int; _ = xs[3]") == []
}

test "all the values of an assignment are taken before any is stored" {
  expect uncovered_in(`x, y := "a", "abc"; x, y = y, x; _ = x[2]; _ = y[2]`) == ["y[2] by 2"]
}
