import ./samples { dairy, dairy_json }

fn complaint(part: Str, replacement: Str) -> Text {
  _ = json.decode_strict<Job>(dairy_json.replace(part, replacement)) catch e { return "{e}" }
  "accepted"
}

test "a job that makes no sense is refused, with the reason" {
  expect complaint("70", "40").contains("a higher quality than the fallback")
  expect complaint("40,", "0,").contains("fallback.quality")
  expect complaint("tuned", each("exact", "rough")).contains("a name of its own")
  expect complaint("tuned", each("", "../tuned")).contains("letters, digits")
  expect complaint("10m", each("-10m", "soon")).contains("a length of time")
  expect complaint(`["checker"]`, "[]").contains("must name a program")
  expect complaint(`"check":`, `"check_limit": "0s", "check":`).contains("can't be 0s")
}
