// Records a sale in a folder that colleagues may be recording in too.
import file_changes { Snapshot }
import io
import tasks
import ./load { Syndicate }
import ./orders { Order, Refusal }

// The keys do nothing during a recording, so a colleague's stopped program mustn't hold it up
// for good.
const patience = 30s

pub type Outcome =
  | recorded
  | refused(Refusal)
  | not_written(io.Error)
  | not_synced(io.Error)  // The row is in the file, but a power cut might take it away.
  | unknown(io.Error)     // Saving failed, and so did reading the file to see how far it got.

// What became of an order, and the latest records.
pub data Report { outcome: Outcome, syndicate: Syndicate }

// Fails, with nothing written, if the files can't be read or have a mistake.
pub fn record(folder: Path, order: Order) -> Report {
  deadline = Clock.monotonic() + patience
  loop {
    report = attempt(folder, order)

    // If someone else changed contracts.csv first, the order is judged again with their change.
    was_overtaken = report.outcome is :not_written(error) and error.reason is :changed
    if not was_overtaken or Clock.monotonic() >= deadline { return report }
  }
}

fn attempt(folder: Path, order: Order) -> Report {
  // What's saved is the row that was approved on the files just read, and only over those bytes.
  claim before Snapshot.replace_if_unchanged(seen, _, saved) {
    last load.read_files returned read_now
      and last load.Files.records(read_now) returned records
      and last Order.approve(order, records) returned approved
      and last orders.Approval.enter(approved, read_now, records) returned entered
      and seen.bytes == read_now.contracts.bytes
      and saved == entered.contracts.bytes
  }

  // A sale is only confirmed once it's saved, and a refused one writes nothing.
  claim if succeeds and result.outcome is :recorded { Snapshot.replace_if_unchanged returned _ }
  claim if fails or result.outcome is :refused(_) { Snapshot.replace_if_unchanged never called }

  files = load.read_files(folder)
  before = files.records()
  approval = order.approve(before) catch refusal {
    return Report { outcome: :refused(refusal), syndicate: before }
  }

  entry = approval.enter(files, before)
  outcome = replace_contracts(folder, files.contracts, entry.contracts)
  Report {
    outcome,
    syndicate: if outcome is :recorded | :not_synced(_) { entry.syndicate } else { before },
  }
}

// The file is replaced and not added to, since a crash could leave part of a row that loads, such
// as one with a limit of 12 for 12.5.
fn replace_contracts(folder: Path, judged: Str, text: Str) -> Outcome {
  path: Path = "{folder}/contracts.csv"
  seen = Snapshot { bytes: copy judged.bytes }
  tasks.limit_waits(patience, () => seen.replace_if_unchanged(path, text)) catch error {
    if error.reason is :changed { return :not_written(error) }

    // The last step, a sync of the folder, can fail when the new file is already in place. So
    // can a cancel come then, and the file still has to be read.
    now = tasks.uncanceled(patience, () => io.read(path)) catch _ { return :unknown(error) }
    return if now.starts_with(text) { :not_synced(error) } else { :not_written(error) }
  }

  :recorded
}
