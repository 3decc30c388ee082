// The job and the histories that tests share.
import json
import ./grade { Grade }
import ./history { Outcome, PastRun }
import ./job { Job, Mode, Name, Quality }
import ./span { Span, WrittenSpan }

pub const dairy_json = """
  \{
    "command": ["planner"],
    "check": ["checker"],
    "fallback": \{"name": "rough", "quality": 40, "arguments": ["rough"], "estimate": "2m"},
    "better": [
      \{"name": "tuned", "quality": 70, "arguments": ["tuned"], "estimate": "10m"},
      \{"name": "exact", "quality": 100, "arguments": ["exact"], "estimate": "40m"}
    ]
  }
  """

pub fn dairy() -> Job {
  json.try_decode<Job>(dairy_json) else panic("the sample is valid")
}

// The sample job, with a stopped_quality for either better mode.
pub fn stoppable(tuned: Quality? = none, exact: Quality? = none) -> Job {
  var job = dairy()
  job.better[0].stopped_quality = tuned
  job.better[1].stopped_quality = exact
  job
}

pub fn dairy_modes() -> List<Mode> { dairy().modes() }

pub fn past_runs(mode: Str, outcome: Outcome, took: Span, count: Size = 1) -> List<PastRun> {
  List.filled(count, PastRun { mode, outcome, took: WrittenSpan { length: took } })
}

// Thirty runs of each mode, which all succeeded and took as long as the job estimates.
pub fn spotless() -> List<PastRun> {
  dairy_modes().flat_map(mode => past_runs(mode.name, :succeeded, mode.estimate.length, 30))
}

// For tests that never read the routes.
pub fn graded(mode: Name, quality: Quality, is_stopped_early: Bool = false) -> Grade {
  Grade { mode, quality, is_stopped_early, digest: 0 }
}
