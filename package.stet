stet 55 sha384:26ddffcae810c9e652173bd82c143449b901fbec22662ef3d37be99e9c436ea6b13803723d2f2c6d0cbd96cded67af8a

// All that this program may access. If its code needs more, stet check says what to add.
limits src/main.stet
  may listen on $--listen

  // A search has to wait for the main thread whenever it has made a batch of Frozen values. If it
  // waits too often, the runtime starts it again, and doesn't count the time that it had used.
  nobody may use prelude.Frozen.of
