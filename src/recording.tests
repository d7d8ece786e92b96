import ./contracts { Contract }
import ./samples { order_of, rows_added }

with Fs, Disk, FileInfo, FileControl = samples.disk_with_records()

const row = "C-115,Under the Hood,Alder Falls Courier,both,2027-02-01,,none,\n"

fn record_hood() -> Report { record("records", order_of("Under the Hood")) }

fn on_disk() -> load.Files { load.read_files("records") }

test "recording adds one row, and leaves nothing else in the folder" {
  report = record_hood()
  expect report.outcome is :recorded and rows_added(on_disk()) == row
  expect report.syndicate == load.read_folder("records")
  expect io.list_names("records") == ["circulation.csv", "contracts.csv", "features.csv"]

  expect record_hood().outcome is :refused(:breaks(Contract { id: "C-115", .. }))
    and rows_added(on_disk()) == row
}

test "a full disk leaves the file as it was" {
  Fs.free_bytes = each(0, 100, samples.text("contracts.csv").size + row.size - 1)
  report = record_hood()
  expect report.outcome is :not_written(error) and error.reason is :full
  expect rows_added(on_disk()) == "" and report.syndicate == samples.syndicate()
}

test "whichever change to the disk fails, the report says whether the row is there" {
  change = each(0..12)
  Fs.failing_changes = [Fs.changes_tried + change]
  report = record_hood()
  match report.outcome {
    :recorded | :not_synced(_) => { expect rows_added(on_disk()) == row }
    :not_written(_) => { expect rows_added(on_disk()) == "" }
    :refused(_) | :unknown(_) => panic("the files could be read")
  }

  expect report.syndicate == load.read_folder("records")
  if change == 11 { expect report.outcome is :recorded }  // So no change was left out.
}

test "a row that's in place when the last sync fails isn't reported as missing" {
  Fs.syncs_before_failure = 1
  expect record_hood().outcome is :not_synced(_) and rows_added(on_disk()) == row
}

test "a power cut leaves the whole row or none of it, and keeps one that was confirmed" {
  change = each(0..12)
  Disk.power_loss_after = change
  is_confirmed = (record_hood().outcome is :recorded) catch _ { false }
  Disk.restart(each(0..10))
  expect rows_added(on_disk()) == row or (rows_added(on_disk()) == "" and not is_confirmed)
  if change == 11 { expect is_confirmed }  // So no change was left out.
}

test "if the file can't be read after a failed save, the report doesn't guess" {
  Fs.denied = ["records/contracts.csv"]
  sample = samples.text("contracts.csv")
  expect replace_contracts("records", sample, sample + row) is :unknown(_)
}
