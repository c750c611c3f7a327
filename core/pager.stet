// Hands out pages, and switches the disk from one set of them to the next in a single step.
//
// A page that the root leads to is never overwritten. Its replacement goes to a free page, and the
// old one is only freed once `publish` has put a new root in place. So a crash leaves the disk as
// it was at one `publish` or the next. The exception is a page that a damaged one kept from being
// loaded, which is of no more use.

import crc
import sorted { SortedSet }
import ../storage { Damaged, Storage, sector_size }
import ./history { History }
import ./root { Root }

pub const page_size = 4096
pub const sectors_per_page = page_size / sector_size
const first_page = root.reserved_sectors / sectors_per_page

pub type Page = [u8; page_size]

// A reference carries its page's checksum, which also exposes a page that's intact but out of date.
pub data PageRef { number: Size, checksum: u32 }

pub const ref_size = 12

pub fn PageRef.store(self, edit bytes: [u8], at: Size) {
  bytes.store_le64(at, u64(@number))
  bytes.store_le32(at + 8, @checksum)
}

pub fn PageRef.load(bytes: [u8], at: Size) -> PageRef {
  PageRef { number: Size(bytes.load_le64(at)), checksum: bytes.load_le32(at + 8) }
}

// Any number of bytes, in linked pages. Each page holds how many bytes are left counting its own
// (8 bytes), a reference to the next page, and then as many of those bytes as fit.
pub type Chain { pub readonly first: PageRef, pages: List<Size> }

const next_page_at = 8
const chain_header_size = next_page_at + ref_size
const chain_payload_size = page_size - chain_header_size

// After its version, the root holds the number of pages (8 bytes), a reference to the catalog, and
// the log's history.
const page_count_at = 8
const catalog_at = 16
const history_at = catalog_at + ref_size

// A blank disk is given this root, which has no catalog, before any page is written.
const empty_root: Root = [0; root.contents_size]

pub unique type Pager {
  root: Root = empty_root,
  was_blank: Bool = false,
  catalog: Chain? = none,
  page_count: Size = first_page,
  free: SortedSet<Size> = SortedSet.new(),
  retired: List<Size> = [],
}

// Returns the catalog too, if one was ever published. Which pages are free isn't saved. They're the
// ones that haven't been loaded, so load every page that the catalog leads to, and then call
// `begin_writing`.
pub fn Pager.open() -> (Pager, List<u8>?) {
  saved = root.recover() else return (Pager { was_blank: true }, none)
  if saved == empty_root { return (Pager {}, none) }
  var pager = Pager { root: saved, page_count: Size(saved.load_le64(page_count_at)) }
  for number in first_page..pager.page_count { _ = pager.free.add(number) }
  (chain, catalog) = pager.load_chain(PageRef.load(saved, catalog_at))
  pager.catalog = chain

  // A later root never has fewer commits, so one of two such copies is another disk's. If both lead
  // to a catalog here, there's no telling which.
  for other in root.intact_copies() {
    if History.load(other, history_at).end.commit <= pager.history().end.commit { continue }
    var scratch = Pager {}
    _ = scratch.load_chain(PageRef.load(other, catalog_at)) catch Damaged(_) { continue }
    fail Damaged { area: :pages, sector: 0 }
  }

  (pager, catalog)
}

// A root with no catalog is either from a first `open` that was cut short, or out of date. This
// looks for what only a later call could have left: any log, or a catalog that passes the test.
pub fn Pager.finds_later_work(self, is_later_catalog: fn([u8]) -> Bool) -> Bool {
  if @was_blank { return false }
  if not root.is_blank_from(:log, 0) { return true }

  page_count = Storage.end(:pages).ceil_div(sectors_per_page)
  var scratch = Pager {}, page: Page = [0; page_size]
  for number in first_page..page_count {
    // Nothing says which pages start a chain, so each that could is tried.
    Storage.read(:pages, number * sectors_per_page, edit page)
    if Size.of(page.load_le64(0)) is none or page.load_le64(next_page_at) >= page_count { continue }
    first = PageRef { number, checksum: crc.crc32c(0, page) }
    (_, bytes) = scratch.load_chain(first) catch Damaged(_) { continue }
    if is_later_catalog(bytes) { return true }
  }

  false
}

// Puts the root in both of its copies, so that neither leads to a page that's taken to be free.
pub fn Pager.begin_writing(self) {
  if @was_blank { root.write(empty_root) } else { root.mend() }
}

// Whether the disk is as this pager left it, with the same history, and no other has published
// since.
pub fn Pager.is_current(self) -> Bool { root.is_current(@root) }

pub fn Pager.history(self) -> History { History.load(@root, history_at) }

// Replaces the root with one that has this history, and leads to the same pages.
pub fn Pager.record(edit self, history: History) {
  claim before root.write(written) { History.load(written, history_at) == history }
  claim if succeeds { root.write returned _ }

  root.raise_version(edit @root)
  history.store(edit @root, history_at)
  root.write(@root)
}

pub fn Pager.load(edit self, ref: PageRef, edit page: Page) {
  sector = ref.number * sectors_per_page
  Storage.read(:pages, sector, edit page)
  if crc.crc32c(0, page) != ref.checksum { fail Damaged { area: :pages, sector } }
  _ = @free.remove(ref.number)
}

pub fn Pager.write(edit self, page: Page) -> PageRef {
  number = @free.pop_first() else @page_count
  @page_count = max(@page_count, number + 1)
  Storage.write(:pages, number * sectors_per_page, page)
  PageRef { number, checksum: crc.crc32c(0, page) }
}

// Gives up a page, which the next catalog mustn't lead to.
pub fn Pager.retire(edit self, ref: PageRef) { @retired.push(ref.number) }
pub fn Pager.retire_chain(edit self, chain: Chain) { @retired.extend(chain.pages) }

// If a page is damaged, those before it are given up.
pub fn Pager.load_chain(edit self, first: PageRef) -> (Chain, List<u8>) {
  var chain = Chain { first, pages: [] }, bytes = List<u8>()
  var ref = first, page: Page = [0; page_size]
  loop {
    @load(ref, edit page) catch Damaged(damage) {
      @retire_chain(chain)
      fail damage
    }

    chain.pages.push(ref.number)
    bytes_left = Size(page.load_le64(0))
    bytes.extend(page[chain_header_size..].first_items(bytes_left))
    if bytes_left <= chain_payload_size { return (chain, bytes) }
    ref = PageRef.load(page, next_page_at)
  }
}

pub fn Pager.write_chain(edit self, bytes: [u8]) -> Chain {
  // The last page goes first, since each page holds the checksum of the next.
  var next = PageRef { number: 0, checksum: 0 }, pages = List<Size>()
  for i in reverse 0..max(1, bytes.size.ceil_div(chain_payload_size)) {
    rest = bytes[i * chain_payload_size..]
    payload = rest.first_items(chain_payload_size)
    var page: Page = [0; page_size]
    page.store_le64(0, u64(rest.size))
    next.store(edit page, next_page_at)
    page[chain_header_size..chain_header_size + payload.size].copy_from(payload)
    next = @write(page)
    pages.push(next.number)
  }

  Chain { first: next, pages }
}

// Makes this the catalog that `open` returns, and frees the pages that were retired.
pub fn Pager.publish(edit self, catalog: [u8]) {
  claim before Pager.write_chain(_, bytes) { bytes == catalog }
  claim before root.write(written) {
    last Pager.write_chain returned saved
      and written.load_le64(catalog_at) == saved.first.number
      and written.load_le32(catalog_at + 8) == saved.first.checksum
  }

  claim before root.write(written) { written[history_at..] == (old @root)[history_at..] }
  claim if succeeds { root.write returned _ }

  chain = @write_chain(catalog)
  root.raise_version(edit @root)
  @root.store_le64(page_count_at, u64(@page_count))
  chain.first.store(edit @root, catalog_at)
  root.write(@root)

  if replace(edit @catalog, chain) is some(previous) { @retire_chain(previous) }
  for number in @retired { _ = @free.add(number) }
  @retired.clear()
}
