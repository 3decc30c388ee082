stet 55 sha384:26ddffcae810c9e652173bd82c143449b901fbec22662ef3d37be99e9c436ea6b13803723d2f2c6d0cbd96cded67af8a

// All that this program may access. If its code needs more, stet check says what to add.
// A job's inputs may be anywhere, and only src/inputs can name such a path.
limits src/main.stet
  may read anything
  may edit $1/history.jsonl, $1/shifts
  may run anything
  only src/process may use programs except Exec.standard_stream
  only src/output may use Exec.standard_stream
  only src/attempt may use src/shift.Shift.publish
  only src/inputs may use system.any_path
