stet 55 sha384:26ddffcae810c9e652173bd82c143449b901fbec22662ef3d37be99e9c436ea6b13803723d2f2c6d0cbd96cded67af8a

// All that this program may access. If its code needs more, stet check says what to add.
limits src/main.stet
  may read args
  // `$1` is redo's folder.
  may edit $--state, $1
  may run anything
  // `$--listen` wouldn't allow the addresses that its name stands for.
  may listen on anything
  // Looking that name up counts as connecting.
  may connect to $--listen, $--to
  only src/joiner, src/processes, src/runner may use programs
