stet 55 sha384:26ddffcae810c9e652173bd82c143449b901fbec22662ef3d37be99e9c436ea6b13803723d2f2c6d0cbd96cded67af8a

// All that this program may access. If its code needs more, stet check says what to add.
limits src/main.stet
  // It reads the patch and /proc, and starts filters in the patch's folder, which may be anywhere.
  may read anything
  // The named pipes are in a temporary folder. Check warns that it can't trace that path.
  may edit $--out, $TMPDIR, /tmp
  // A patch names the programs, as a shell script does.
  may run anything
  only src/process may use exec.any_program
  // It names its recordings too.
  only src/main may use system.any_path
