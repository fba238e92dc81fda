// The words of the report, as the command prints them.
import server/scenarios { CommandResult }
import ./projects { run_on }

test "a read may start before the first byte, or end before it starts" with scenarios {
  source = """
    package trip

    func Checksum(b []byte) []byte \{
    \treturn b[len(b)-4:]
    }

    func Name(b []byte) []byte \{
    \tif len(b) < 1 \{
    \t\treturn nil
    \t}
    \tend := int(b[0] + 1)
    \tif len(b) < end \{
    \t\treturn nil
    \t}
    \treturn b[1:end]
    }
    """

  expect run_on([("trip.go", source)], ".") == CommandResult {
    exit_code: 1,
    stdout: """
      trip.go:3:6: Checksum needs 4 bytes of b
      trip.go:4:9: uncovered: b[len(b) - 4:] can start before the first byte
      trip.go:4:2: fix: to protect the read above, before this statement, reject the record if len(b) < 4
      trip.go:7:6: Name needs 1 byte of b plus a varying number
      trip.go:15:9: uncovered: b[1:end] can end before it starts, by a size from the record
      trip.go:15:2: fix: to protect the read above, before this statement, reject the record if end < 1
      Checked 1 file, and found 2 uncovered reads.

      """,
  }
}

test "one check protects a run that reads a string, writes and converts to an array"
    with scenarios {
  source = """
    package trip

    import "encoding/binary"

    func Stamp(b []byte, magic string) [8]byte \{
    \tif len(b) < 6 || len(magic) < 2 \{
    \t\treturn [8]byte\{}
    \t}
    \tb[0] = magic[2]
    \tbinary.BigEndian.PutUint32(b[4:], 0)
    \treturn [8]byte(b)
    }
    """

  expect run_on([("trip.go", source)], ".") == CommandResult {
    exit_code: 1,
    stdout: """
      trip.go:5:6: Stamp needs 8 bytes of b and 3 bytes of magic
      trip.go:9:9: uncovered: magic[2] can be 1 byte short
      trip.go:10:2: uncovered: binary.BigEndian.PutUint32(b[4:], 0) can be 2 bytes short
      trip.go:11:9: uncovered: [8]byte(b) can be 2 bytes short
      trip.go:9:2: fix: to protect the 3 reads above, before this statement, reject the record if len(magic) < 3 || len(b) < 8
      Checked 1 file, and found 3 uncovered reads.

      """,
  }
}

test "a size that a call reads for another has to be split off" with scenarios {
  source = """
    package trip

    type reader struct\{ buf []byte }

    func (r *reader) next(n int) []byte \{
    \ttaken := r.buf[:n]
    \tr.buf = r.buf[n:]
    \treturn taken
    }

    func Road(b []byte) []byte \{
    \tif len(b) < 1 \{
    \t\treturn nil
    \t}
    \tr := &reader\{buf: b}
    \treturn r.next(int(r.next(1)[0]))
    }
    """

  expect run_on([("trip.go", source)], ".") == CommandResult {
    exit_code: 1,
    stdout: """
      trip.go:5:18: reader.next needs n bytes of r.buf, and relies on its callers for n >= 0 && len(r.buf) >= n
      trip.go:11:6: Road needs 1 byte of b plus a varying number
      trip.go:16:9: uncovered: r.next(int(r.next(1)[0])) can be 255 bytes short, by a size from the record, for r.buf[:n] at trip.go:6:11
      trip.go:16:2: fix: split this up, so that the size or the slice is in a variable that can be checked
      Checked 1 file, and found 1 uncovered read.

      """,
  }
}

test "a fix says so if the bounds are wrong, or if the check's name is hidden" with scenarios {
  source = """
    package trip

    import "encoding/binary"

    func Speed(b []byte) uint32 \{
    \tif len(b) < 8 \{
    \t\treturn 0
    \t}
    \treturn binary.BigEndian.Uint32(b[2:4])
    }

    func Name(b []byte, len int) []byte \{
    \tif len < 0 \{
    \t\treturn nil
    \t}
    \treturn b[:len]
    }
    """

  expect run_on([("trip.go", source)], ".") == CommandResult {
    exit_code: 1,
    stdout: """
      trip.go:5:6: Speed needs 4 bytes of b
      trip.go:9:9: uncovered: binary.BigEndian.Uint32(b[2:4]) can be 2 bytes short
      trip.go:9:2: fix: no length check can protect the read above, as the bounds themselves are wrong
      trip.go:12:6: Name needs len bytes of b
      trip.go:16:9: uncovered: b[:len] can run past the end
      trip.go:16:2: fix: the check is len(b) < len, but len is hidden or private here, so rename what hides it, or check in the function that's called
      Checked 1 file, and found 2 uncovered reads.

      """,
  }
}

test "a loop over sized fields needs a varying number, and gets its check inside" with scenarios {
  source = """
    package trip

    func Fields(b []byte, visit func(tag byte, value []byte)) \{
    \tfor len(b) >= 2 \{
    \t\tsize := int(b[1])
    \t\tvisit(b[0], b[2:2+size])
    \t\tb = b[2+size:]
    \t}
    }

    func Count(b []byte) (count int) \{
    \tfor len(b) >= 2 && len(b) >= 2+int(b[1]) \{
    \t\tb = b[2+int(b[1]):]
    \t\tcount++
    \t}
    \treturn count
    }
    """

  expect run_on([("trip.go", source)], ".") == CommandResult {
    exit_code: 1,
    stdout: """
      trip.go:3:6: Fields needs a varying number of bytes of b
      trip.go:6:15: uncovered: b[2:2 + size] can be 255 bytes short, by a size from the record
      trip.go:7:7: uncovered: b[2 + size:] can be 255 bytes short, by a size from the record
      trip.go:6:3: fix: to protect the 2 reads above, before this statement, reject the record if len(b) < size+2
      trip.go:11:6: Count needs a varying number of bytes of b, and makes its own checks
      Checked 1 file, and found 2 uncovered reads.

      """,
  }
}

test "a deferred helper checks for itself, and a closure relies on its callers" with scenarios {
  source = """
    package trip

    func last(b []byte) \{ _ = b[7] }

    func Close(b []byte) \{
    \tif len(b) < 8 \{
    \t\treturn
    \t}
    \tdefer last(b)
    }

    func Pair(b []byte) (byte, byte) \{
    \tif len(b) < 1 \{
    \t\treturn 0, 0
    \t}
    \tat := func(i int) byte \{ return b[i] }
    \treturn at(0), at(1)
    }
    """

  expect run_on([("trip.go", source)], ".") == CommandResult {
    exit_code: 1,
    stdout: """
      trip.go:3:6: last needs 8 bytes of b
      trip.go:3:27: uncovered: b[7] can be 8 bytes short
      trip.go:3:23: fix: to protect the read above, before this statement, reject the record if len(b) < 8
      trip.go:5:6: Close needs a varying number of bytes of b, and makes its own checks
      trip.go:12:6: Pair needs 2 bytes of b
      trip.go:17:16: uncovered: at(1) can be 1 byte short, for b[i] at trip.go:16:34
      trip.go:17:2: fix: to protect the read above, before this statement, reject the record if len(b) < 2
      trip.go:16:8: at needs i+1 bytes of b, and relies on its callers for i >= 0 && len(b) >= i+1
      Checked 1 file, and found 2 uncovered reads.

      """,
  }
}
