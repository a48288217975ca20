// Reads an edition as a reader would, from its printed text alone. It shares no code with the
// program, and expects stories that are worded as samples.copy_of words them.

// The lines between two rules, without the blank ones.
data Block { page: Int, lines: List<Text> }

fn blocks_of(printed: Str) -> List<Block> {
  var blocks = List<Block>()
  for sheet in printed.split('\u{c}') {
    lines = sheet.lines()
    page = last_number(lines[0])
    for run in lines[2..].split_where(line => line.starts_with("-----")) {
      text = run.filter(line => not line.is_blank()).map(line => "{line.trim()}")
      if not text.is_empty() { blocks.push(Block { page, lines: text }) }
    }
  }

  blocks
}

fn last_number(line: Str) -> Int { line.words().last()?.to_int() else panic("no page number") }

fn only_block(blocks: [Block], page: Int, first_line: Str) -> Size {
  matches = blocks.count(block => block.page == page and block.lines[0] == first_line)
  expect matches == 1
  blocks.find_where(block => block.page == page and block.lines[0] == first_line)
    else panic("it was counted")
}

// Returns each line of the front page's index as its wording and the page that it names.
pub fn read_pointers(printed: Str) -> List<(Text, Int)> {
  blocks_of(printed)
    .filter(block => block.page == 1 and block.lines[0].contains(" ..."))
    .flat_map(block => block.lines.map(line => ("{line.cut_text(" ...").0}", last_number(line))))
}

// Returns each story's lines by its name. Fails the test if a pointer or a continuation leads
// nowhere, a story starts twice, or there's a part that no story leads to.
pub fn read_edition(printed: Str) -> Map<Text, List<Text>> {
  blocks = blocks_of(printed)
  var stories = Map<Text, List<Text>>(), unread = Set.of(List.filled_by(blocks.size, at => at))
  for start, block in blocks {
    if block.lines[0].contains(" ...") {
      unread.swap_remove(start)
      for pointer in block.lines {
        _ = only_block(blocks, last_number(pointer), "{pointer.cut(' ').0.upper_ascii()} NEWS")
      }
    }

    name = block.lines[0].strip_suffix(" NEWS") else continue
    var lines = copy block.lines, page = block.page
    unread.swap_remove(start)
    while lines.last() is some(last) and last.starts_with("See ") {
      expect last.starts_with("See {name}, page ")
      next = only_block(blocks, last_number(last), "{name}, from page {page}")
      expect unread.swap_remove(next)
      _ = lines.pop()
      lines.extend(blocks[next].lines[1..])
      page = blocks[next].page
    }

    expect not stories.has(name.lower_ascii())
    stories[name.lower_ascii()] = lines
  }

  expect unread.is_empty()
  stories
}
