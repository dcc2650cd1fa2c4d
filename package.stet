stet 55 sha384:26ddffcae810c9e652173bd82c143449b901fbec22662ef3d37be99e9c436ea6b13803723d2f2c6d0cbd96cded67af8a

// All that this program may access. If its code needs more, stet check says what to add.
limits src/main.stet
  may listen on ($HOST or 127.0.0.1):($PORT or 8080)
  may read $BACKUP_SENT
  // `including` lets an operator link a subfolder to another disk, which they name in MORE_DATA.
  may edit ($DATA or data) including $MORE_DATA
  nobody may use saved_state.Tx.skip_proof
  // These give text that isn't defanged.
  only src/board, src/history may use src/details.Detail.key, src/details.Site.key
  only src/details may use src/defang.refang
  // This gives the domains in anyone's reports.
  only src/routes/sites may use src/board.Board.suggestions
  // This makes a detail that isn't tidied.
  only src/board may use src/details.as_shown
