// How long the worker waits for things. The options in main.stet describe each field.
pub data Timing {
  settle: Duration,
  batch_every: Duration,
  poll_every: Duration,
  turnaround: Duration,
  remind_every: Duration,
}
