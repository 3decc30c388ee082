test "a grade reads back from its file's name" (grade: Grade) {
  expect parse(for_routes(grade)) == Label {
    mode: grade.mode,
    quality: grade.quality,
    is_stopped_early: grade.is_stopped_early,
    digest: grade.digest,
    tag: tag_for(grade.basis),
  }
}
