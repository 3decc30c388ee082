stet 55 sha384:26ddffcae810c9e652173bd82c143449b901fbec22662ef3d37be99e9c436ea6b13803723d2f2c6d0cbd96cded67af8a

// All that this program may access. If its code needs more, stet check says what to add.
// job.json is listed by name so that it may be a link.
limits src/main.stet
  may read $1, $1/job.json, /etc/localtime, /usr/share/zoneinfo
  may edit $1/history.jsonl, $1/shifts
  may run anything
  only src/process may use programs except Exec.standard_stream
  only src/output may use Exec.standard_stream
  only src/attempt may use src/shift.Shift.publish
