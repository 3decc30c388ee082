import ./samples { dairy, dairy_json }

fn complaint(part: Str, replacement: Str) -> Text {
  _ = json.decode_strict<Job>(dairy_json.replace(part, replacement)) catch e { return "{e}" }
  "accepted"
}

test "a job that makes no sense is refused, with the reason" {
  expect complaint("70", "40").contains("a higher quality than the fallback")
  expect complaint("40,", "0,").contains("fallback.quality")
  expect complaint("tuned", each("exact", "rough")).contains("a name of its own")
  expect complaint("tuned", each("", "../tuned")).contains("letters, digits")
  expect complaint("10m", each("-10m", "soon")).contains("a length of time")
  expect complaint(`["checker"]`, "[]").contains("must name a program")
  expect complaint(`"check":`, `"check_limit": "0s", "check":`).contains("can't be 0s")
}

// Gives `stopped_quality` to the mode that has this quality.
fn stopped_complaint(quality: Int, stopped_quality: Str) -> Text {
  complaint("{quality},", "{quality}, \"stopped_quality\": {stopped_quality},")
}

test "a stopped_quality is a whole number between the fallback's quality and its own mode's" {
  expect stopped_complaint(100, each("41", "70", "99")) == "accepted"
  misfit = each("40", "70", "80", "0", "-50", "50.5", `"50"`, "null", "99999999999999999999")
  expect stopped_complaint(70, misfit).contains("stopped_quality")
}

test "the fallback has no stopped_quality" {
  expect stopped_complaint(40, each("30", "40", "50")).contains("can't have a stopped_quality")
}
