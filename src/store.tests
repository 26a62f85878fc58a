import random
import system { FakeDisk }
import ./model { Part }
import ./samples { HostName, draw_plan, host, on, part, stored_bytes }

with Fs, Disk, FileInfo, FileControl = FakeDisk.new()

fn needed_bytes(ledger: Ledger) -> Int { bytes.encode(Record.checkpoint(ledger.checkpoint())).size }

// Plans that make many small changes, a few large ones, or the fleet itself larger or smaller.
fn draw_bulky_plan(edit rng: random.Rng) -> List<Part> {
  labels = List.filled_by([0, 300][rng.below(2)], i => "label{i}").join(" ")
  moves = List.filled_by(if labels.is_empty() { 200 } else { 4 }, i => part([
    ("busy", :move("h{1 + i % 3}")),
  ]))
  match rng.below(5) {
    0 => [part([("busy", :place(on("h3", 0, 0, apart: labels)))])]
      + moves
      + [part([("busy", :remove)])]
    1 => List.filled_by(100, i => part([("m{i}", :place(on("h1", 0, 0, Int.min_value())))]))
    2 => List.filled_by(100, i => part([("m{i}", :remove)]))
    else => draw_plan(edit rng, 12)
  }
}

// Takes, replaces, aborts or commits a snapshot.
fn act(edit ledger: Ledger, seed: Int) {
  var rng = random.new(seed)
  for name in HostName.all { ledger.set_host(name.name, host(name.rack, 4, 4)) }
  scheduler = ["ann", "bob", "cy", "cy", "cy"][rng.below(5)]
  choice = if scheduler == "cy" { 2 } else { rng.below(4) }
  if choice < 2 or not ledger.snapshots.has(scheduler) { _ = ledger.take_snapshot(scheduler) }
  if choice == 2 { _ = ledger.commit(scheduler, draw_bulky_plan(edit rng)) }
  if choice == 3 { ledger.drop_snapshot(scheduler) }
}

test "after any change, the store has all that's needed, and not much over twice that" (seed: Int) {
  store = Store { folder: "db", slack_bytes: 1000 }
  var rng = random.new(seed), in_memory = Ledger.new()
  for _ in 0..20 {
    step = rng.below(1_000_000)
    act(edit in_memory, step)
    store.change((edit ledger) => act(edit ledger, step))
    expect stored_bytes() <= needed_bytes(in_memory) * 5 / 2 + 2 * store.slack_bytes
    expect store.change((edit ledger) => ledger.checkpoint()) == in_memory.checkpoint()
  }
}

// A low estimate would bring checkpoints that aren't needed, and a high one would put them off.
test "a checkpoint's size is estimated closely, and not too low" (seed: Int) {
  var rng = random.new(seed), ledger = Ledger.new()
  for _ in 0..20 {
    act(edit ledger, rng.below(1_000_000))
    needed = needed_bytes(ledger)
    expect needed * 9 / 10 <= footprint.estimate(ledger) <= needed * 5 / 4 + 32
  }
}
