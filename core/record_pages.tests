import ../simulated_disk { SimulatedDisk }
import ../storage { Storage }
import ./pager { reopened, sectors_per_page }

with Storage = SimulatedDisk.new()

// Three of these fit in a page, with some room left over.
const test_record_size = 1200

fn save_words(edit pages: RecordPages, edit pager: Pager, words: [Int]) -> SavedRecords {
  pages.save(
    edit pager,
    words.size,
    (index, edit record) => store_word(edit record, 0, words[index]),
  )
}

type Step = push(Int) | pop | set(u8, Int) | save | reopen

test "the records that are loaded are the ones that were last saved" (steps: List<Step>) {
  var pager = Pager.new(), pages = RecordPages.new(test_record_size), words = List<Int>()
  for step in steps {
    match step {
      :push(word) => {
        pages.mark(words.size)
        words.push(word)
      }
      :pop => words.pop()
      :set(pick, word) => if words.size > 0 {
        pages.mark(Int(pick) % words.size)
        words[Int(pick) % words.size] = word
      }
      :save | :reopen => {
        saved = save_words(edit pages, edit pager, words)
        pager.publish("")
        if step is :save { continue }

        var loaded = List<Int>()
        pager = reopened()
        pages = RecordPages.load(
          edit pager,
          saved,
          test_record_size,
          record => loaded.push(load_word(record, 0)),
        )
        expect loaded == words
      }
    }
  }
}

test "a save writes just the changed pages and the directory" {
  var pager = Pager.new(), pages = RecordPages.new(test_record_size)
  words = List.filled(30, 7)
  start = Storage.sectors_written
  for index in 0..words.size { pages.mark(index) }
  _ = save_words(edit pages, edit pager, words)
  expect Storage.sectors_written - start == 11 * sectors_per_page
  _ = save_words(edit pages, edit pager, words)
  expect Storage.sectors_written - start == 11 * sectors_per_page
  pages.mark(13)
  _ = save_words(edit pages, edit pager, words)
  expect Storage.sectors_written - start == 13 * sectors_per_page
}

test "a load that meets damage keeps none of its pages" {
  // With this many, the directory takes two pages.
  words = List.filled(3 * 350, 7)
  var pager = Pager.new(), pages = RecordPages.new(test_record_size)
  for index in 0..words.size { pages.mark(index) }
  saved = save_words(edit pages, edit pager, words)
  pager.publish("")
  sector = (2 + each(0, 1, 349, 350, 351)) * sectors_per_page
  expect Storage.flip_bit(:pages, sector, 200)

  pager = reopened()
  expect RecordPages.load(edit pager, saved, test_record_size, _ => {}) fails Damaged {
    area: :pages,
    sector,
  }

  pager.publish("")
  end = Storage.end(:pages)
  for _ in 0..352 { _ = pager.write([0; page_size]) }
  expect Storage.end(:pages) == end
}
