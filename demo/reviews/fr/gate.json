{"lines": [
  {"source": {"speaker": "Vakt", "text": "Halt! Vem där?", "context": "ropar"},
   "wrong": "[fr] Halt! Vem där?", "right": "Halte ! Qui va là ?", "comment": "Still in Swedish"}
]}
