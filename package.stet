stet 55 sha384:26ddffcae810c9e652173bd82c143449b901fbec22662ef3d37be99e9c436ea6b13803723d2f2c6d0cbd96cded67af8a

// All that this program may access. If its code needs more, stet check says what to add.
limits src/main.stet
  may edit args
  may read /dev/stdout  // only to see which file the words go to

  // Nothing that computes can see a clock, a file, a fresh random number or the count of cores.
  only src/main may use ports

  // The reader can't ask how the scroll was made.
  only src/simulation may use src/scroll.stet, src/scanner.stet
  only src/main may use src/simulation.stet
