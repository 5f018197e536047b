stet 55 sha384:26ddffcae810c9e652173bd82c143449b901fbec22662ef3d37be99e9c436ea6b13803723d2f2c6d0cbd96cded67af8a

// All that this program may access. If its code needs more, stet check says what to add.
limits src/main.stet
  // The only file that's used is the one on the command line, as main.stet's claims say. Listing it
  // here as $1 has the runtime set up a check at every start, which makes the twelve a fifth slower.
  may edit anything
  may run nothing
  only src/main may use files
