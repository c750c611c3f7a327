import ../simulated_disk { SimulatedDisk }
import ../storage { Storage }
import ./pager { reopened }

with Storage = SimulatedDisk.new()

// Rows this wide fit two to a page, so a few of them cross pages.
const test_width = 200

type Id = Int where -3 <= it <= 3
type Step = put(Id, Int) | delete(Id) | reopen

test "the rows agree with a Map, through saves and loads" (steps: List<Step>) {
  var pager = Pager.new(), rows = Rows.new(test_width), model = Map<Int, List<Int>>()
  for step in steps {
    match step {
      :put(id, seed) => {
        model[id] = List.filled_by(test_width, column => seed ^ column)
        rows.put(id, model[id])
      }
      :delete(id) => if model.swap_remove(id) is not none { rows.delete(id) }
      :reopen => {
        saved = rows.save(edit pager)
        pager.publish("")
        pager = reopened()
        rows = Rows.load(edit pager, saved, test_width)
      }
    }

    var visited = Map<Int, List<Int>>()
    rows.each((id, cells) => { visited[id] = copy cells })
    expect visited == model and rows.by_id.size == model.size
    for id in -3..=3 {
      expect rows.get(id).map(cells => copy cells) == model.get(id)
    }
  }
}
