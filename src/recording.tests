import ./contracts { Contract }
import ./samples { order_of }

with Fs, Disk, FileInfo, FileControl = samples.disk_with_records()

const row = "C-115,Under the Hood,Alder Falls Courier,both,2027-02-01,,none,\n"

fn record_hood() -> Report { record("records", order_of("Under the Hood")) }

// Returns what has been added to the sample's contracts. All else has to be as it was.
fn added() -> Text {
  files = load.read_files("records")
  sample = samples.texts()
  expect files.features == sample.features and files.circulation == sample.circulation
  files.contracts.strip_prefix(sample.contracts) else panic("the earlier rows have changed")
}

test "recording adds one row, and leaves nothing else in the folder" {
  report = record_hood()
  expect report.outcome is :recorded and added() == row
  expect report.syndicate == load.read_folder("records")
  expect io.list_names("records") == ["circulation.csv", "contracts.csv", "features.csv"]

  expect record_hood().outcome is :refused(:breaks(Contract { id: "C-115", .. })) and added() == row
}

test "a full disk leaves the file as it was" {
  Fs.free_bytes = each(0, 100, samples.text("contracts.csv").size + row.size - 1)
  report = record_hood()
  expect report.outcome is :not_written(error) and error.reason is :full
  expect added() == "" and report.syndicate == samples.syndicate()
}

test "whichever change to the disk fails, the report says whether the row is there" {
  change = each(0..12)
  Fs.failing_changes = [Fs.changes_tried + change]
  report = record_hood()
  match report.outcome {
    :recorded | :not_synced(_) => { expect added() == row }
    :not_written(_) => { expect added() == "" }
    :refused(_) | :unknown(_) => panic("the files could be read")
  }

  expect report.syndicate == load.read_folder("records")
  if change == 11 { expect report.outcome is :recorded }  // So no change was left out.
}

test "a row that's in place when the last sync fails isn't reported as missing" {
  Fs.syncs_before_failure = 1
  expect record_hood().outcome is :not_synced(_) and added() == row
}

test "a power cut leaves the whole row or none of it, and keeps one that was confirmed" {
  change = each(0..12)
  Disk.power_loss_after = change
  is_confirmed = (record_hood().outcome is :recorded) catch _ { false }
  Disk.restart(each(0..10))
  expect added() == row or (added() == "" and not is_confirmed)
  if change == 11 { expect is_confirmed }  // So no change was left out.
}

test "if the file can't be read after a failed save, the report doesn't guess" {
  Fs.denied = ["records/contracts.csv"]
  sample = samples.text("contracts.csv")
  expect replace_contracts("records", sample, sample + row) is :unknown(_)
}
