// A day in a made-up income survey: rows are revised, two tables catch up at their own pace, and
// the power fails.

import summaries { Definition, Store }
import summaries/simulated_disk { SimulatedDisk }
import summaries/storage { DiskFailure, Storage }

// Cells are numbers, so a region is stored as its code.
const auckland = 2
const wellington = 9
const otago = 14

const region_names =
  Map.of_pairs([(auckland, "Auckland"), (wellington, "Wellington"), (otago, "Otago")])

// It's safe to do all of this each time that the program starts.
fn open_survey() -> Store {
  var store = Store.open(["region", "income", "hours"])
  store.define("income", Definition { group_by: ["region"], measure: "income" })
  store.define("hours", Definition { group_by: ["region"], measure: "hours" })
  store
}

fn print_table(store: Store, name: Str) {
  reading = store.read(name)
  Console.print("{name}, at commit {reading.commit} of {store.last_commit()}")
  for group in reading.groups {
    ends = [group.low, group.high].map(end => if end is some(value) { "{value}" } else { "-" })
    figures = (["{group.row_count}", "{group.total}"] + ends).map(text => text.pad_start(8))
    Console.print("  {region_names[group.key[0]].pad_end(10)}{figures.join("")}")
  }
}

fn main() {
  var disk = SimulatedDisk.new()
  var store = with Storage = edit disk { open_survey() }

  with Storage = edit disk {
    _ = store.commit([
      :put(1, [auckland, 72_000, 40]),
      :put(2, [auckland, 910_000, 45]),
      :put(3, [wellington, 83_000, 38]),
      :put(4, [otago, 51_000, 30]),
    ])
    for name in ["income", "hours"] { _ = store.catch_up(name) }
    Console.print("The columns are rows, total, low and high.")
    print_table(store, "income")

    Console.print(
      "\nA typo is mended, and Otago's only respondent turns out to live in Wellington."
    )
    _ = store.commit([:put(2, [auckland, 91_000, 45]), :put(4, [wellington, 51_000, 30])])
    _ = store.catch_up("income")
    print_table(store, "income")
  }

  disk.fail_after(3)
  with Storage = edit disk {
    _ = store.catch_up("hours") catch DiskFailure(_) {
      Console.print(
        "\nThe power fails while hours is catching up, so it comes back where it was saved."
      )
      0
    }
  }

  disk.crash(1)
  with Storage = edit disk {
    store = open_survey()
    print_table(store, "hours")
    _ = store.catch_up("hours")
    print_table(store, "hours")
  }
}
