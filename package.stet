stet 55 sha384:26ddffcae810c9e652173bd82c143449b901fbec22662ef3d37be99e9c436ea6b13803723d2f2c6d0cbd96cded67af8a

// All that this program may access.
limits src/main.stet
  may listen on ($HOST or 127.0.0.1):($PORT or 8080)
  may connect to $DATABASE_URL
  may edit $TMPDIR, /tmp

  // One file says which rows a statement can reach. Plain SQL could reach any.
  only src/access may use server/tables
  nobody may use db.unchecked

  // Nor can any other file go round a safe default.
  only src/access may use members_sql.member_names
  only src/accounts may use password_reset.invite_by_hand, members.allowed_by_app
  nobody may use other opt-outs
