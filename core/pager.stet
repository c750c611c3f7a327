// Hands out pages, and switches the disk from one set of them to the next in a single step.
//
// A page that the root leads to is never overwritten. Its replacement goes to a free page, and the
// old one is only freed once `publish` has put a new root in place. So a crash leaves the disk as
// it was at one `publish` or the next. The exception is a page that a damaged one kept from being
// loaded, which is of no more use.

import crc
import sorted { SortedSet }
import ../storage { Damaged, Storage, sector_size }
import ./history { History }
import ./root { Root }

pub const page_size = 4096
pub const sectors_per_page = page_size / sector_size
const first_page = root.reserved_sectors / sectors_per_page

pub type Page = [u8; page_size]

// A reference carries its page's checksum, which also exposes a page that's intact but out of date.
pub data PageRef { number: Size, checksum: u32 }

pub const ref_size = 12

pub fn PageRef.store(self, edit bytes: [u8], at: Size) {
  bytes.store_le64(at, u64(@number))
  bytes.store_le32(at + 8, @checksum)
}

pub fn PageRef.load(bytes: [u8], at: Size) -> PageRef {
  PageRef { number: Size(bytes.load_le64(at)), checksum: bytes.load_le32(at + 8) }
}

// Any number of bytes, in linked pages. Each page holds how many bytes are left counting its own
// (8 bytes), a reference to the next page, and then as many of those bytes as fit.
pub type Chain { pub readonly first: PageRef, pages: List<Size> }

const next_page_at = 8
const chain_header_size = next_page_at + ref_size
const chain_payload_size = page_size - chain_header_size

// After its version, the root holds the number of pages (8 bytes), a reference to the catalog, and
// the log's history.
const page_count_at = 8
const catalog_at = 16
const history_at = catalog_at + ref_size

// A blank disk is given this root, which has no catalog, before any page is written.
pub const empty_root: Root = [0; root.contents_size]

pub fn catalog_in(saved: Root) -> PageRef { PageRef.load(saved, catalog_at) }
pub fn history_in(saved: Root) -> History { History.load(saved, history_at) }

pub unique type Pager {
  root: Root = empty_root,
  // The pages of the root's catalog, which the next `publish` frees.
  catalog: Chain? = none,
  page_count: Size = first_page,
  free: SortedSet<Size> = SortedSet.new(),
  retired: List<Size> = [],
}

// For a disk whose root is `empty_root`.
pub fn Pager.new() -> Pager { Pager {} }

// For a disk with any other root. Returns its catalog too. Which pages are free isn't saved.
// They're the ones that haven't been loaded, so load every page that the catalog leads to before
// writing.
pub fn Pager.open(saved: Root) -> (Pager, List<u8>) {
  var pager = Pager { root: saved, page_count: Size(saved.load_le64(page_count_at)) }
  for number in first_page..pager.page_count { _ = pager.free.add(number) }
  (chain, catalog) = pager.load_chain(catalog_in(saved))
  pager.catalog = chain
  (pager, catalog)
}

// Whether the disk is as this pager left it, with the same history, and no other has published
// since.
pub fn Pager.is_current(self) -> Bool { root.is_current(@root) }

pub fn Pager.history(self) -> History { history_in(@root) }

// Replaces the root with one that has this history, and leads to the same pages.
pub fn Pager.record(edit self, history: History) {
  claim before root.write(written) { History.load(written, history_at) == history }
  claim if succeeds { root.write returned _ }

  root.raise_version(edit @root)
  history.store(edit @root, history_at)
  root.write(@root)
}

pub fn Pager.load(edit self, ref: PageRef, edit page: Page) {
  sector = ref.number * sectors_per_page
  Storage.read(:pages, sector, edit page)
  if crc.crc32c(0, page) != ref.checksum { fail Damaged { area: :pages, sector } }
  _ = @free.remove(ref.number)
}

pub fn Pager.write(edit self, page: Page) -> PageRef {
  number = @free.pop_first() else @page_count
  @page_count = max(@page_count, number + 1)
  Storage.write(:pages, number * sectors_per_page, page)
  PageRef { number, checksum: crc.crc32c(0, page) }
}

// Gives up a page, which the next catalog mustn't lead to.
pub fn Pager.retire(edit self, ref: PageRef) { @retired.push(ref.number) }
pub fn Pager.retire_chain(edit self, chain: Chain) { @retired.extend(chain.pages) }

// If a page is damaged, those before it are given up.
pub fn Pager.load_chain(edit self, first: PageRef) -> (Chain, List<u8>) {
  var chain = Chain { first, pages: [] }, bytes = List<u8>()
  var ref = first, page: Page = [0; page_size]
  loop {
    @load(ref, edit page) catch Damaged(damage) {
      @retire_chain(chain)
      fail damage
    }

    chain.pages.push(ref.number)
    bytes_left = Size(page.load_le64(0))
    bytes.extend(page[chain_header_size..].first_items(bytes_left))
    if bytes_left <= chain_payload_size { return (chain, bytes) }
    ref = PageRef.load(page, next_page_at)
  }
}

pub fn Pager.write_chain(edit self, bytes: [u8]) -> Chain {
  // The last page goes first, since each page holds the checksum of the next.
  var next = PageRef { number: 0, checksum: 0 }, pages = List<Size>()
  for i in reverse 0..max(1, bytes.size.ceil_div(chain_payload_size)) {
    rest = bytes[i * chain_payload_size..]
    payload = rest.first_items(chain_payload_size)
    var page: Page = [0; page_size]
    page.store_le64(0, u64(rest.size))
    next.store(edit page, next_page_at)
    page[chain_header_size..chain_header_size + payload.size].copy_from(payload)
    next = @write(page)
    pages.push(next.number)
  }

  Chain { first: next, pages }
}

// Makes this the catalog that `open` returns, and frees the pages that were retired.
pub fn Pager.publish(edit self, catalog: [u8]) {
  claim before Pager.write_chain(_, bytes) { bytes == catalog }
  claim before root.write(written) {
    last Pager.write_chain returned saved
      and written.load_le64(catalog_at) == saved.first.number
      and written.load_le32(catalog_at + 8) == saved.first.checksum
  }

  claim before root.write(written) { written[history_at..] == (old @root)[history_at..] }
  claim if succeeds { root.write returned _ }

  chain = @write_chain(catalog)
  root.raise_version(edit @root)
  @root.store_le64(page_count_at, u64(@page_count))
  chain.first.store(edit @root, catalog_at)
  root.write(@root)

  if replace(edit @catalog, chain) is some(previous) { @retire_chain(previous) }
  for number in @retired { _ = @free.add(number) }
  @retired.clear()
}

// Whether a root, which may be another disk's, has its whole catalog on this one.
pub fn leads_to_catalog(saved: Root) -> Bool { intact_chain(catalog_in(saved)) is not none }

// Whether any chain on the disk passes the test, even one that no root leads to. Nothing says which
// pages start a chain, so each that could is tried.
pub fn has_chain_where(is_wanted: fn([u8]) -> Bool) -> Bool {
  page_count = Storage.end(:pages).ceil_div(sectors_per_page)
  var page: Page = [0; page_size]
  for number in first_page..page_count {
    Storage.read(:pages, number * sectors_per_page, edit page)
    if not could_be_in_chain(page, page_count) { continue }
    first = PageRef { number, checksum: crc.crc32c(0, page) }
    if intact_chain(first) is some(bytes) and is_wanted(bytes) { return true }
  }

  false
}

// `load_chain` trusts a page that matches its checksum. But a page of rows or groups can have any
// numbers where a chain's has its count of bytes and its next page, and those could make it panic.
fn could_be_in_chain(page: Page, page_count: Size) -> Bool {
  has_valid_count = Size.of(page.load_le64(0)) is not none
  has_valid_count and page.load_le64(next_page_at) < page_count
}

// A chain's bytes, or none if it's damaged.
pub fn intact_chain(first: PageRef) -> List<u8>? {
  var scratch = Pager.new()
  (_, bytes) = scratch.load_chain(first) catch Damaged(_) { return none }
  bytes
}
