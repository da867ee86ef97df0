stet 55 sha384:26ddffcae810c9e652173bd82c143449b901fbec22662ef3d37be99e9c436ea6b13803723d2f2c6d0cbd96cded67af8a

// All that this program may access. If its code needs more, stet check says what to add.
limits src/main.stet
  may listen on ($HOST or 127.0.0.1):($PORT or 8080)
  may connect to $DATABASE_URL, $SMTP

  // Plain SQL can reach any row, even sessions and password hashes.
  nobody may use db.unchecked

  // Only signing in and choosing a password are open to strangers.
  only src/treasurers may use http.Anyone.admit

  // Another module could declare a second line for one of these modules' tables.
  only src/batches, src/holidays, src/notices, src/payees, src/payments may use server/tables
