// How a data file is cut into pages, and its pages into ranges, which are restored one at a time.
import ./changes { Page }

// These bounds keep a range in memory, at 256 MiB or less, and a data file's size within a Size.
pub type PageSize = Int where 1 <= it <= 65_536
pub type RangePages = Int where 1 <= it <= 4096
pub type PageCount = Int where 1 <= it <= 4_294_967_296

pub data Layout { page_size: PageSize, page_count: PageCount, range_pages: RangePages }

pub fn Layout.total_bytes(self) -> Size { @page_count * @page_size }

pub fn Layout.range_count(self) -> Size { @page_count.ceil_div(@range_pages) }

pub fn Layout.first_page(self, range: Size) -> Size { range * @range_pages }

// The last range may be short.
pub fn Layout.pages_in(self, range: Size) -> Size {
  min(@range_pages, @page_count - @first_page(range))
}

pub fn Layout.range_of(self, page: Size) -> Size {
  require page < @page_count
  claim result < @range_count()
  claim @first_page(result) <= page < @first_page(result) + @pages_in(result)

  page / @range_pages
}

pub fn Layout.blank_range(self, range: Size) -> List<Page> {
  List.filled(@pages_in(range), List.filled(@page_size, u8(0)))
}
