stet 55 sha384:26ddffcae810c9e652173bd82c143449b901fbec22662ef3d37be99e9c436ea6b13803723d2f2c6d0cbd96cded67af8a

// All that this program may access. If its code needs more, stet check says what to add.
limits src/main.stet
  // It reads what its arguments and $GOROOT name. It also lists the folder around each file that's
  // named, to see what was left out, and there's no narrower word for that.
  may read anything

foreign src/go_reader sandboxed with PATH
