// Makes the candidate the answer, and clears away what that leaves behind.
//
// `answer` is a link to a checked file, whose name gives its quality, the digest of its bytes and
// the record of its inputs. So one rename publishes them together, and no crash can leave them
// disagreeing.
part of shift

// The answer after an offer of routes, and whether it's those.
pub data Placing { answer: Grade, is_new: Bool }

// Publishes the candidate if it may replace the answer.
pub fn Shift.publish(self, grade: Grade, look: Look) -> Placing {
  claim before Shift.replace_answer(_, new) {
    last Shift.published returned was and may_replace(new, was, look)
  }

  // The answer that it looked up is the one in the folder that it changes.
  claim before Shift.replace_answer(_, _) {
    last Site.is_displaced returned false
      and after Shift.published(_) returned _ { Site.is_displaced called }
  }

  // Stopped routes never replace those that are as good for the same inputs, current or not.
  claim before Shift.replace_answer(_, new) {
    last Shift.published returned was
      and if new.is_stopped_early
          and was is some(standing)
          and look.finds_alike(standing.basis, new.basis) {
            new.quality > standing.quality
          }
  }

  claim if succeeds and (result.is_new or look.confirms(grade.basis)) {
    result.answer.quality >= grade.quality
  }

  if @published() is some(standing) and standing.holds_against(grade, look) {
    @sync()
    return Placing { answer: standing, is_new: false }
  }

  if @site.is_displaced() { fail @folder.error("", :changed) }
  @replace_answer(grade)
  @remove_outdated(grade) catch e { Log.line("warning: {e}") }
  Placing { answer: grade, is_new: true }
}

// These routes were published, and not turned down for an answer that this run may not have
// checked.
pub spec fn was_published(digest: Digest) -> Bool {
  any Shift.publish(_, offered) returned placing { placing.is_new and offered.digest == digest }
}

// Current routes are only ever replaced by better current ones.
spec fn may_replace(new: Grade, was: Grade?, look: Look) -> Bool {
  if was is some(standing) and look.confirms(standing.basis) {
    look.confirms(new.basis) and new.quality > standing.quality
  } else {
    true
  }
}

fn Shift.replace_answer(self, grade: Grade) {
  if file_names.tag_for(grade.basis) is some(tag) {
    @folder.save(file_names.for_record(tag), json.encode(grade.basis))
  }

  name = file_names.for_routes(grade)
  @rescue(name)
  @folder.rename("candidate", name)
  @folder.remove("answer.new", durable: false)
  file_details.make_symlink_below(@folder, "answer.new", name)
  @folder.rename("answer.new", "answer")
}

// Without this, each change to the inputs or fresh start would leave its routes on the disk.
fn Shift.remove_outdated(self, answer: Grade) {
  for name in @folder.list_names() {
    if not file_names.is_superseded(name, answer) { continue }
    @rescue(name)
    @folder.remove(name, durable: false)
  }
}

// Routes may have been written by hand through a link that has since been moved aside. This gives
// them a name that's never replaced or removed.
fn Shift.rescue(self, name: Str) {
  expected = file_names.parse(name)?.expected_digest() else return
  digest = digest_of("{@site.path}/{name}") catch io.Error { reason: :missing | :denied, .. } {
    return
  }

  if digest == expected { return }

  kept = file_names.for_handwritten(digest)
  @folder.rename(name, kept)
  Log.line("warning: {name} was written by hand, and has been kept as {kept}")
}
