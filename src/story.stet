// An article: its blocks, and where they are in each layout that it was measured in.
import json
import ./numbers
import ./page { Page, Pin, Slot, max_pixels }

const max_words = 1_000_000
const needs_a_neighbor = "must be a block of this layout that isn't an aside"

pub type Words = Int where 1 <= it <= max_words

// A block's words measure how long it takes to take in, so a graphic counts as some too.
pub table Kind | default_words: Words? {
  text         | none
  graphic      | 20
  other        | 5
}

pub data Block { id: Text, kind: Kind, words: Words }

// Whether this is a graphic that its slot pins, even if it isn't stuck yet.
pub fn Block.is_pinned_graphic(self, slot: Slot) -> Bool {
  @kind is :graphic and slot.pin is not none
}

pub data Story {
  title: Text,
  blocks: List<Block>,
  positions: Map<Text, Size>,  // Where each id is in `blocks`.
  layouts: Map<Text, Frozen<Page>>,
}

pub fn parse(source: [u8]) -> Story {
  doc = json.parse(source)
  doc.deny_unknown_names(["title", "blocks", "layouts"])

  var blocks = List<Block>(), positions = Map<Text, Size>()
  for node in doc.at("blocks").items() {
    block = parse_block(node)
    if positions.has(block.id) { fail node.at("id").error("is the id of an earlier block") }
    positions[block.id] = blocks.size
    blocks.push(block)
  }

  if blocks.is_empty() { fail doc.at("blocks").error("needs at least one block") }

  var layouts = Map<Text, Frozen<Page>>()
  for layout in doc.at("layouts").entries() {
    layouts[layout.name] = Frozen.of(parse_layout(layout.value, blocks, positions))
  }

  if layouts.is_empty() { fail doc.at("layouts").error("needs at least one layout") }
  Story { title: doc.at("title").text(), blocks, positions, layouts }
}

fn parse_block(node: json.Node) -> Block {
  node.deny_unknown_names(["id", "kind", "words"])
  kind = Kind.from_name(node.at("kind").text())
    else fail node.at("kind").error("must be text, graphic or other")
  given = node.at("words").opt_int(1, max_words)
  words = given else kind.default_words else fail node.at("words").error("is needed for text")
  Block { id: node.at("id").text(min: 1), kind, words }
}

fn parse_layout(layout: json.Node, blocks: [Block], positions: Map<Text, Size>) -> Page {
  has_columns = layout.entries()
    .any(entry => entry.value.at("left").has_value() or entry.value.at("width").has_value())

  var given = List<Slot?>.filled(blocks.size, none)
  for entry in layout.entries() {
    block = positions.get(entry.name) else fail entry.value.error("isn't one of the blocks")
    given[block] = parse_slot(entry.value, block, positions, has_columns)
  }

  var slots = List<Slot>(), flow = List<Size>()
  for index, block in blocks {
    slot = given[index] else fail layout.at(block.id).error("is needed")
    slots.push(slot)
    if slot.role is not :flow { continue }

    if flow.last() is some(before) {
      edit previous = slots[before]
      if slot.top < previous.top {
        fail layout.at(block.id).error("is above the block before it")
      }

      // Rounding can make neighbors overlap by a pixel.
      previous.pushes = slot.top + 1 >= previous.top + previous.height
    }

    flow.push(index)
  }

  for index, slot in slots {
    if slot.role is :aside(beside) and slots[beside].role is not :flow {
      fail layout.at(blocks[index].id).at("beside").error(needs_a_neighbor)
    }
  }

  if flow.is_empty() { fail layout.error("needs at least one block") }

  // A pinned section has the later blocks that begin above its end.
  tops = flow.map(block => slots[block].top)
  for edit slot in slots {
    if edit slot.pin is some(pin) {
      above = tops.partition_point(top => top < pin.until)
      if above > 0 { pin.last = max(pin.last, flow[above - 1]) }
    }
  }

  Page { slots }
}

fn parse_slot(node: json.Node, block: Size, positions: Map<Text, Size>, has_columns: Bool) -> Slot {
  if not node.has_value() {
    return Slot { top: 0, height: 0, pushes: false, role: :absent }
  }

  node.deny_unknown_names(["top", "height", "left", "width", "beside", "pin"])
  var slot = Slot { top: numbers.pixels(node.at("top")), height: numbers.pixels(node.at("height")) }
  if has_columns {
    left = numbers.rounded(node.at("left"), -max_pixels, max_pixels)
    slot.left = i32(left)
    slot.right = i32(left + numbers.rounded(node.at("width"), 1, max_pixels))
  }

  // A section's end moves with every block that moves its start.
  var last: Int = block
  if node.at("beside").opt_text() is some(id) {
    if not has_columns {
      fail node.at("beside").error("needs a layout with left and width")
    }

    beside = positions.get(id) else fail node.at("beside").error(needs_a_neighbor)
    slot = Slot { ..slot, role: :aside(u32(beside)), pushes: false }
    last = beside - 1
  }

  pin = node.at("pin")
  if not pin.has_value() { return slot }

  pin.deny_unknown_names(["offset", "until"])
  offset = if pin.at("offset").has_value() { numbers.pixels(pin.at("offset")) } else { 0 }
  until = numbers.pixels(pin.at("until"))
  if until + 1 < slot.top + slot.height {
    fail pin.at("until").error("is above the block's bottom edge")
  }

  Slot { ..slot, pin: Pin { offset, until, last } }
}
