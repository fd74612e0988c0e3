{"sea": 9, "water": "crossing", "steps": [
  {"choose": {"keep": 6}}, {"choose": "send"}, "swim_on",
  {"choose": {"keep": 3}}, {"choose": {"keep": 3}}, "swim_on",
  {"choose": {"keep": 6}}, {"choose": "send"}, "swim_on",
  {"choose": {"keep": 3}}, {"choose": {"keep": 3}}, {"choose": "send"}, "swim_on",
  {"choose": "send"}, "swim_on",
  {"choose": {"keep": 4}}, {"choose": {"keep": 4}}, {"choose": "send"}, "swim_on",
  {"choose": {"keep": 1}}, {"choose": {"keep": 2}}, {"choose": {"keep": 2}}, "swim_on",
  {"choose": {"keep": 3}}, {"choose": {"keep": 3}}, {"choose": {"keep": 3}}, "swim_on",
  {"choose": {"keep": 6}}, {"choose": "send"}, "swim_on",
  {"choose": {"keep": 3}}, {"choose": {"keep": 3}}, {"choose": {"keep": 3}}, "swim_on"
]}
