// The job that most tests use.
import json
import ./job { Job }

pub const dairy_json = """
  \{
    "command": ["planner"],
    "check": ["checker"],
    "fallback": \{"name": "rough", "quality": 40, "arguments": ["rough"], "estimate": "2m"},
    "better": [
      \{"name": "tuned", "quality": 70, "arguments": ["tuned"], "estimate": "10m"},
      \{"name": "exact", "quality": 100, "arguments": ["exact"], "estimate": "40m"}
    ]
  }
  """

pub fn dairy() -> Job {
  json.try_decode<Job>(dairy_json) else panic("the sample is valid")
}
