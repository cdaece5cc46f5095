stet 55 sha384:26ddffcae810c9e652173bd82c143449b901fbec22662ef3d37be99e9c436ea6b13803723d2f2c6d0cbd96cded67af8a

// The game only reads and prints lines. Its reader of standard input counts as a use of files.
limits src/main.stet
  nobody may use network, programs
  only src/main may use files
  only src/screenings may use src/buzz.Buzz.watch
  only src/screenings, src/previews may use src/screenings.Screening.seat
