stet 55 sha384:26ddffcae810c9e652173bd82c143449b901fbec22662ef3d37be99e9c436ea6b13803723d2f2c6d0cbd96cded67af8a

// All that this program may access. If its code needs more, stet check says what to add.
limits src/main.stet
  may read args
  may edit $--log
  only src/recorder/flight_log may use server/wal

// The feed rules only compute. They're granted no port, and can't import the other folders.
folder src/feed restricted

// The recording engine is trusted because server/wal is. It can't import the command.
folder src/recorder trusted

// The job command: job files, the report and injected crashes.
folder src/command trusted
