// A job, with the deadline and the shift that the command line gave it.
import error
import settings
import system
import zone { Zone }
import ./deadline
import ./job { Job, Name }

pub data Assignment {
  folder: Path,
  job: Job,
  due: Moment,
  shift: Name,
  local: Zone,
  stays_to_watch: Bool,
}

pub fn Assignment.load(
  folder: Path,
  due_text: Str,
  shift: Name?,
  stays_to_watch: Bool = false,
) -> Assignment {
  local = zone.local(system.time_zone())
  due = deadline.parse(due_text, Clock.now(), local)
    else fail error.other("--by has to be like 05:30, 2027-03-01T05:30:00Z or 45m")
  date = Name.of("{local.to_local(due).date}") else panic("a date is digits and dashes")
  job = settings.json_file<Job>("{folder}/job.json")
  if stays_to_watch and job.inputs.is_empty() {
    fail error.other("--watch needs inputs in job.json")
  }

  Assignment { folder, job, due, shift: shift else date, local, stays_to_watch }
}

pub fn Assignment.history_file(self) -> Path { "{@folder}/history.jsonl" }

pub fn Assignment.shift_folder(self) -> Path { "{@folder}/shifts/{@shift}" }

pub fn Assignment.time_of_day(self, moment: Moment) -> Text { @local.format("%H:%M:%S", moment) }

pub fn Assignment.title(self) -> Text {
  "Shift {@shift}, due {@local.format("%Y-%m-%d %H:%M:%S %Z", @due)}"
}
