stet 55 sha384:26ddffcae810c9e652173bd82c143449b901fbec22662ef3d37be99e9c436ea6b13803723d2f2c6d0cbd96cded67af8a

// All that this program may access. If its code needs more, stet check says what to add.
limits src/main.stet
  may listen on ($HOST or 127.0.0.1):($PORT or 8080)
  may read $BACKUP_SENT
  // `including` lets an operator link a subfolder to another disk, which they name in MORE_DATA.
  may edit ($DATA or data) including $MORE_DATA
  // Traffic goes in by one route and out by one, and each checks its caller.
  only src/view_routes may use src/traffic.Traffic.record
  only src/report may use src/traffic.Traffic.each_trail, src/traffic.Traffic.each_total
  only src/report may use src/traffic.Traffic.funnel_of
  only src/report, src/report_routes may use src/traffic.Traffic.days_between
  only src/report_routes may use src/report.answer
  // Accounts are made by one route, which checks the join code.
  only src/accounts may use members.sign_up_by_name, members.sign_up, members.sign_up_and_log_in
  only src/access may use settings.Secret.expose
