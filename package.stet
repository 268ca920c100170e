stet 55 sha384:26ddffcae810c9e652173bd82c143449b901fbec22662ef3d37be99e9c436ea6b13803723d2f2c6d0cbd96cded67af8a

// All that this program may access. If its code needs more, stet check says what to add.
limits src/main.stet
  may run nothing
  // The user may type any name to save or open.
  may edit anything
  only src/disk may use files
  only src/disk may use system.any_path

// The script pads the file that the program saved.
limits test/run.stet
  may edit day.txt
  may run $PROGRAM *
  only test/run may use files
