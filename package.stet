stet 56 sha384:658c0ceddce032c2ec93ad0d6c2df790ca35b82e3f3ce2910de0543e517042ed50e513aa28f6096ac7d51be6bb79e9c1

// All that this program may access. If its code needs more, stet check says what to add.
limits src/main.stet
  may listen on ($HOST or 127.0.0.1):($PORT or 8080)
  may connect to $SMTP
  may read $BACKUP_SENT
  // `including` lets an operator link a subfolder to another disk, which they name in MORE_DATA.
  may edit ($DATA or data) including $MORE_DATA
  // Either would let a change get past the proofs in src/rules.stet, or the person that they name.
  nobody may use saved_state.Tx.skip_proof, saved_state.Tx.act_for
  // Accounts aren't in the State. So only a foreman's permission may change someone else's, and
  // nothing may set a password or an address, which would be a way to write in their name.
  nobody may use members.allowed_by_app, members.set_password, members.set_name
  only src/people may use members.as_staff
  // These give email addresses. src/addresses only passes on a spelling of one that was typed,
  // src/membership passes none on, and the last three modules only get one inside the sign-in
  // library.
  only src/people, src/addresses may use members.Members.list
  only src/people may use members.Members.by_name, members.Members.any_by_name
  // This tells whether an address has an account.
  only src/people, src/account, src/reset may use src/addresses.stet
  only src/people, src/careers, src/membership, src/account, src/reset, src/routes may use members.Members.get
  // The time that these take grows with the square of a caller's text, so that has to be bounded.
  only src/search may use extra/data_table.Query.search_words, extra/data_table.Query.filter_values
  only src/search may use extra/data_table.Query.order, extra/data_table.Query.orders

// The sites that the page may load from or send to. It checks each address against this as it runs (stet doc NEEDS, Pages).
limits site
  may connect to self

ui site/
shared share/  // Both the server and the page may import these files, so anyone can read them.
