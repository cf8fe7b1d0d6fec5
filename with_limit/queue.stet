// Orders the workers, for a plan with a limit, by how much they could take of one kind of key. A
// worker whose load is full may still have room for a flood of records with no partners, and the
// other way round.

import ../need { Usage }

// `capacity` is how much load of such keys the worker could take before either of its rooms is
// full.
data WorkerCapacity { capacity: Int, number: Int }

pub type Queue { load_per_record: Int, waiting: Heap<WorkerCapacity> }

// `rooms` has each worker's room, and the keys to come are much like `sample`.
pub fn Queue.new(rooms: [Usage], sample: Usage) -> Queue {
  load_per_record = sample.load / max(sample.need, 1)
  workers = List.filled_by(rooms.size, number => {
    WorkerCapacity { capacity: capacity(rooms[number], load_per_record), number }
  })

  Queue { load_per_record, waiting: Heap.of(workers, has_more_capacity) }
}

pub fn Queue.first(self) -> Int {
  @waiting.peek()?.number else panic("there's at least one worker")
}

// Moves the first worker to its place, now that it has this much room.
pub fn Queue.update_first(edit self, room: Usage) {
  worker = WorkerCapacity { capacity: capacity(room, @load_per_record), number: @first() }
  @waiting.replace_first(worker, has_more_capacity)
}

pub fn Queue.pop(edit self) -> Int? { @waiting.pop(has_more_capacity)?.number }

pub fn Queue.push(edit self, number: Int, room: Usage) {
  @waiting.push(
    WorkerCapacity { capacity: capacity(room, @load_per_record), number },
    has_more_capacity,
  )
}

fn capacity(room: Usage, load_per_record: Int) -> Int {
  Int(min(i128(room.need) * load_per_record, room.load))
}

fn has_more_capacity(a: WorkerCapacity, b: WorkerCapacity) -> Bool {
  (b.capacity, a.number) < (a.capacity, b.number)
}
