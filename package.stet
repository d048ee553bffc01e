stet 55 sha384:26ddffcae810c9e652173bd82c143449b901fbec22662ef3d37be99e9c436ea6b13803723d2f2c6d0cbd96cded67af8a

// All that this program may access. If its code needs more, stet check says what to add.
limits src/main.stet
  // The journal is beside the file that's named, in any folder, which no narrower list can say.
  may edit anything
  only src/convert, src/locking, src/prepare, src/mover, src/journal, src/disk, src/protection, src/receipt may use files except files.read
