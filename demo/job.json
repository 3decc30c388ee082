{
  "command": ["./planner.py", "farms.csv"],
  "check": ["./check.py", "farms.csv"],
  "inputs": ["farms.csv"],
  "fallback": {"name": "rough", "quality": 40, "arguments": ["rough"], "estimate": "500ms"},
  "better": [
    {"name": "tuned", "quality": 70, "arguments": ["tuned"], "estimate": "1s"},
    {"name": "exact", "quality": 100, "arguments": ["exact"], "estimate": "4s"}
  ],
  "stop_grace": "1s",
  "check_limit": "1s",
  "margin": "500ms"
}
