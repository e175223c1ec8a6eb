{"lines": [
  {"id": "halt", "speaker": "Vakt", "text": "Halt! Vem där?", "context": "ropar", "max_length": 30},
  {"id": "reply", "speaker": "Liv", "text": "Det är {name}, med {count} hästar."}
]}
