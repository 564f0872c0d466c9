import tasks

// Fails the test if the work takes more than 16 MB.
pub fn in_little_memory<R: Copy + Owned, E: Copy>(work: concurrent fn() -> R fails E) -> R {
  tasks.isolated(limits: tasks.Limits { memory: 16 << 20 }, work)
}
